// Carries what's set aside over to a new draft, a sentence at a time.
import ./coverage { Annotations, Stretch }
import ./outline { Outline, ArticleWord }
import ./prose
import ./span { Span }
import ./story { Aside, Story }
import ./words

// All of a sentence but its spacing. The words tell "a part" from "apart".
pub data Unspaced { characters: List<Char>, words: List<Text> }

pub fn unspaced(sentence: Str) -> Unspaced {
  claim result.characters == sentence.char_list().filter(c => not c.is_space())

  Unspaced {
    characters: sentence.char_list().filter(c => not c.is_space()),
    words: words.spans(sentence).map(span => span.of_text(sentence)),
  }
}

// What's set aside in `text`, before its underlines are drawn.
pub fn asides_in(text: Str, before: Story) -> List<Aside> {
  claim every aside in result { is_in_unchanged_sentence(aside.span, text, before.text) }

  if before.asides.is_empty() { return [] }
  (earlier, later) = (copies_ignoring_spacing(before.text), copies_ignoring_spacing(text))
  (old_words, new_words) = (Outline(before.text).words, Outline(text).words)
  annotations = coverage.annotations_of(before)
  var kept = List<Aside>()
  for key, copies in later {
    invariant every aside in kept { is_in_unchanged_sentence(aside.span, text, before.text) }

    originals = earlier.get(key) else continue

    // If a copy has come or gone, there's no telling which.
    if originals.size != copies.size { continue }
    for i, sentence in copies {
      kept.append(
        in_sentence(annotations, within(originals[i], old_words), within(sentence, new_words))
      )
    }
  }

  kept
}

// The stretch lies in a sentence that the earlier draft had too, apart from its spacing.
pub spec fn is_in_unchanged_sentence(stretch: Span, after: Str, before: Str) -> Bool {
  any sentence in prose.verdict_sentences(after) {
    sentence.covers(stretch) and any was in prose.verdict_sentences(before) {
      unspaced(was.of_text(before)) == unspaced(sentence.of_text(after))
    }
  }
}

// Where each sentence occurs, in order. What's set aside is carried a word at a time, so a sentence
// is unchanged however it's spaced, so long as it has the same words. pairing.stet is stricter.
fn copies_ignoring_spacing(text: Str) -> Map<Unspaced, List<Span>> {
  claim every key, copies in result {
    every it in copies {
      prose.verdict_sentences(text).has(it) and unspaced(it.of_text(text)) == key
    }
  }

  var found = Map<Unspaced, List<Span>>()
  for sentence in prose.verdict_sentences(text) {
    found.get_or_insert(unspaced(sentence.of_text(text)), []).push(sentence)
  }

  found
}

fn within(sentence: Span, all: [ArticleWord]) -> [ArticleWord] {
  claim every word in result { sentence.covers(word.span) }

  from = all.partition_point(word => word.span.start < sentence.start)
  count = all[from..].find_where(word => not sentence.covers(word.span)) else (all.size - from)
  all[from..from + count]
}

// This goes by each word's state, so that a word that was underlined, or was risky and had no
// reason, isn't set aside by what lay under it.
fn in_sentence(
  before: Annotations,
  old_words: [ArticleWord],
  new_words: [ArticleWord],
) -> List<Aside> {
  claim every aside in result {
    (any word in new_words { word.span.start == aside.span.start })
      and any word in new_words { word.span.end == aside.span.end }
  }

  var parts = List<Stretch>()
  for i, word in new_words {
    parts.push(coverage.stretch_of(word, coverage.state_of(before, old_words[i])))
  }

  coverage.merged(parts).filter_map(it => match it.state {
    :set_aside(reason) => Aside { span: it.span, reason }
    else => none
  })
}
