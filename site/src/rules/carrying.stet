// Carries what's set aside over to a new draft, a sentence at a time.
import ./coverage
import ./outline { Outline, Word }
import ./prose
import ./span { Span }
import ./story { Aside, Story }
import ./words

// All of a sentence but its spacing. The words tell "a part" from "apart".
pub data Wording { characters: List<Char>, words: List<Text> }

data Sentence { span: Span, wording: Wording }

pub fn wording_of(sentence: Str) -> Wording {
  claim result.characters == sentence.char_list().filter(c => not c.is_space())

  Wording {
    characters: sentence.char_list().filter(c => not c.is_space()),
    words: words.spans(sentence).map(span => span.of_text(sentence)),
  }
}

// What's set aside in `text`, before its underlines are drawn.
pub fn asides_in(text: Str, before: Story) -> List<Aside> {
  claim every aside in result { is_in_unchanged_sentence(aside.span, text, before.text) }

  if before.asides.is_empty() { return [] }
  (earlier, later) = (sentences(before.text), sentences(text))
  (old_words, new_words) = (Outline(before.text).words, Outline(text).words)
  var kept = List<Aside>()
  for at, sentence in later {
    was = partner(earlier, later, at) else continue
    kept.append(in_sentence(before, within(was.span, old_words), within(sentence.span, new_words)))
  }

  kept
}

// The stretch lies in a sentence that the earlier draft had too, apart from its spacing.
pub spec fn is_in_unchanged_sentence(stretch: Span, after: Str, before: Str) -> Bool {
  any sentence in prose.whole_sentences(after) {
    sentence.covers(stretch) and any was in prose.whole_sentences(before) {
      wording_of(was.of_text(before)) == wording_of(sentence.of_text(after))
    }
  }
}

fn sentences(text: Str) -> List<Sentence> {
  prose.whole_sentences(text)
    .map(span => Sentence { span, wording: wording_of(span.of_text(text)) })
}

// Copies are paired in order. If one has come or gone, there's no telling which.
fn partner(earlier: [Sentence], later: [Sentence], at: Size) -> Sentence? {
  wording = later[at].wording
  copies = earlier.filter(it => it.wording == wording)
  if copies.size != later.count(it => it.wording == wording) { return none }
  copies[later[..at].count(it => it.wording == wording)]
}

fn within(sentence: Span, all: [Word]) -> List<Word> {
  all.filter(word => sentence.covers(word.span))
}

// This goes by each word's state, so that a word that was underlined, or was risky and had no
// reason, isn't set aside by what lay under it.
fn in_sentence(before: Story, old_words: [Word], new_words: [Word]) -> List<Aside> {
  var parts = List<coverage.Stretch>()
  for i, word in new_words {
    parts.push(coverage.stretch_of(word, coverage.state_of(before, old_words[i])))
  }

  coverage.merged(parts).filter_map(it => match it.state {
    :set_aside(reason) => Aside { span: it.span, reason }
    else => none
  })
}
