// Says which of the article's words are underlined, set aside or unchecked.
import ./outline { Outline, Word }
import ./span { Span }
import ./story { Story, has_letter_or_digit }

pub type State = underlined | set_aside(reason: Text) | unchecked

// Words that follow each other in one sentence, and are in one state. It's risky if any of them is.
pub data Stretch { span: Span, sentence: Int, is_risky: Bool, state: State }

pub fn state_of(story: Story, word: Word) -> State {
  claim (result == :underlined) == any fact in story.facts { fact.span.overlaps(word.span) }
  claim (result == :unchecked) == not is_accounted_for(story, word.span, word.is_risky)

  if story.facts.any(fact => fact.span.overlaps(word.span)) { return :underlined }
  aside = story.asides.first_where(
    it => it.span.covers(word.span) and (not word.is_risky or has_letter_or_digit(it.reason))
  ) else return :unchecked
  :set_aside(aside.reason)
}

// The word is underlined or set aside, and if it's set aside and risky, there's a reason.
pub spec fn is_accounted_for(story: Story, word: Span, is_risky: Bool) -> Bool {
  (any fact in story.facts { fact.span.overlaps(word) }) or any aside in story.asides {
    aside.span.covers(word) and if is_risky { has_letter_or_digit(aside.reason) }
  }
}

// The longest stretches, in the article's order. Those that are unchecked are its passages.
pub fn stretches(story: Story, outline: Outline) -> List<Stretch> {
  claim result.any(it => it.state == :unchecked)
    == any word in outline.words { state_of(story, word) == :unchecked }

  signs = outline.signs.filter(sign => not story.facts.any(fact => fact.span.overlaps(sign)))
  merged(outline.words.map(word => stretch_of(word, state_of(story, word))))
    .map(it => Stretch { ..it, span: with_signs(it.span, signs) })
}

pub fn stretch_of(word: Word, state: State) -> Stretch {
  Stretch { span: word.span, sentence: word.sentence, is_risky: word.is_risky, state }
}

pub fn merged(parts: [Stretch]) -> List<Stretch> {
  var found = List<Stretch>()
  for part in parts {
    if found.last() is some(begun)
        and begun.sentence == part.sentence
        and begun.state == part.state {
      found[found.size - 1] = Stretch {
        ..begun,
        span: begun.span.joined(part.span),
        is_risky: begun.is_risky or part.is_risky,
      }
    } else {
      found.push(part)
    }
  }

  found
}

// Takes in the signs that touch either end, so that "rose 40%" isn't quoted as "rose 40".
fn with_signs(span: Span, signs: [Span]) -> Span {
  var wide = span
  for sign in signs {
    if sign.start == wide.end { wide = wide.joined(sign) }
  }

  for sign in reverse signs {
    if sign.end == wide.start { wide = wide.joined(sign) }
  }

  wide
}

// Those with a risky word come first, and each group is in the article's order.
pub fn passages(all: [Stretch]) -> List<Stretch> {
  claim result.is_empty() == not all.any(it => it.state == :unchecked)

  unchecked = all.filter(it => it.state == :unchecked)
  unchecked.filter(it => it.is_risky) + unchecked.filter(it => not it.is_risky)
}
