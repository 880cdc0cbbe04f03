// Says which of the article's words are underlined, set aside or unchecked.
import ./outline { ArticleWord, MarkPair, Outline }
import ./span { Span }
import ./story { Aside, Story }
import ./words { has_letter_or_digit }

pub type State = underlined | set_aside(reason: Text) | unchecked

// Words that follow each other in one sentence, and are in one state. It's risky if any of them is.
pub data Stretch { span: Span, sentence: Int, is_risky: Bool, state: State }

// All of the markup that the states depend on, so that typing a note doesn't work them out again.
pub data Annotations { underlines: List<Span>, asides: List<Aside> }

pub fn annotations_of(story: Story) -> Annotations {
  Annotations { underlines: story.facts.map(fact => fact.span), asides: story.asides }
}

pub fn state_of(annotations: Annotations, word: ArticleWord) -> State {
  if annotations.underlines.any(it => it.overlaps(word.span)) { return :underlined }
  aside = annotations.asides.first_where(
    it => it.span.covers(word.span) and (not word.is_risky or has_letter_or_digit(it.reason))
  ) else return :unchecked
  :set_aside(aside.reason)
}

// The longest stretches, in the article's order. Those that are unchecked are its passages.
pub fn stretches(annotations: Annotations, outline: Outline) -> List<Stretch> {
  claim result.any(it => it.state == :unchecked)
    == any word in outline.words { state_of(annotations, word) == :unchecked }

  signs = outline.signs.filter(sign => not annotations.underlines.any(it => it.overlaps(sign)))
  merged(outline.words.map(word => stretch_of(word, state_of(annotations, word))))
    .map(it => Stretch {
      ..it,
      span: widened_to_marks(
        widened_to_signs(it.span, signs),
        outline.mark_pairs,
        annotations.underlines,
      ),
    })
}

pub fn stretch_of(word: ArticleWord, state: State) -> Stretch {
  Stretch { span: word.span, sentence: word.sentence, is_risky: word.is_risky, state }
}

pub fn merged(parts: [Stretch]) -> List<Stretch> {
  claim result.any(it => it.state == :unchecked) == parts.any(it => it.state == :unchecked)
  claim every it in result {
    (any part in parts { part.span.start == it.span.start })
      and any part in parts { part.span.end == it.span.end }
  }

  var found = List<Stretch>()
  for part in parts {
    if found.last() is some(begun)
        and begun.sentence == part.sentence
        and begun.state == part.state {
      found[found.size - 1] = Stretch {
        ..begun,
        span: begun.span.joined(part.span),
        is_risky: begun.is_risky or part.is_risky,
      }
    } else {
      found.push(part)
    }
  }

  found
}

// Takes in the signs that touch either end, so that "rose 40%" isn't quoted as "rose 40".
fn widened_to_signs(span: Span, signs: [Span]) -> Span {
  var wide = span
  for sign in signs {
    if sign.start == wide.end { wide = wide.joined(sign) }
  }

  for sign in reverse signs {
    if sign.end == wide.start { wide = wide.joined(sign) }
  }

  wide
}

// Takes in both marks of each quotation whose words are all in the span, unless one is underlined.
fn widened_to_marks(span: Span, pairs: [MarkPair], underlines: [Span]) -> Span {
  var wide = span
  for pair in pairs[pairs.partition_point(it => it.words.start < span.start)..] {
    if pair.words.start >= span.end { break }
    if span.covers(pair.words) and not underlines.any(it => it.overlaps(pair.marks)) {
      wide = wide.joined(pair.marks)
    }
  }

  wide
}

// The words of a selection that can't be set aside without a reason. Those that follow each other
// in one sentence, and in one quotation or none, make one stretch.
pub fn needing_reason(annotations: Annotations, outline: Outline, selection: Span) -> List<Span> {
  var found = List<Span>(), previous: ArticleWord? = none
  for word in outline.words {
    if not (word.is_risky
        and selection.covers(word.span)
        and state_of(annotations, word) == :unchecked) {
      previous = none
      continue
    }

    if previous is some(last) and last.sentence == word.sentence and last.piece == word.piece {
      found[found.size - 1].end = word.span.end
    } else {
      found.push(word.span)
    }

    previous = word
  }

  found.map(span => widened_to_signs(span, outline.signs))
}

// Those with a risky word come first, and each group is in the article's order.
pub fn unchecked_passages(all: [Stretch]) -> List<Stretch> {
  claim result.is_empty() == not all.any(it => it.state == :unchecked)

  unchecked = all.filter(it => it.state == :unchecked)
  unchecked.filter(it => it.is_risky) + unchecked.filter(it => not it.is_risky)
}

// The first passage that begins at `at` or later, or else the article's first.
pub fn next_passage(all: [Stretch], at: Size) -> Span? {
  unchecked = all.filter(it => it.state == :unchecked).map(it => it.span)
  unchecked.first_where(it => it.start >= at) else unchecked.first()
}

pub fn touching(all: [Stretch], span: Span) -> [Stretch] {
  from = all.partition_point(it => it.span.end <= span.start)
  all[from..from + all[from..].partition_point(it => it.span.start < span.end)]
}

// Cuts a run of the text where its state changes. Spaces and punctuation go with the words before
// them, or else with the first. A run that has no words has no state.
pub fn cut(all: [Stretch], run: Span) -> List<Stretch> {
  var parts = List<Stretch>()
  for it in touching(all, run) {
    start = if parts.is_empty() { run.start } else { it.span.start }
    if not parts.is_empty() { parts[parts.size - 1].span.end = start }
    parts.push(Stretch { ..it, span: Span { start, end: run.end } })
  }

  parts
}

// Why the words of a selection were set aside, with no reason given twice.
pub fn reasons_in(all: [Stretch], selection: Span) -> List<Text> {
  var found = List<Text>()
  for it in touching(all, selection) {
    if it.reason() is some(reason) and not found.has(reason) { found.push(reason) }
  }

  found
}

pub fn Stretch.reason(self) -> Text? {
  if @state is :set_aside(reason) and has_letter_or_digit(reason) { reason } else { none }
}
