// Decides whether an excerpt bears out a direct quotation.
//
// The words have to be there in order, and side by side unless an ellipsis admits to a cut. Order
// alone would let "I did take it" pass against "I did not take it".
import ./words

// The keys of a run of words that has no ellipsis in it.
pub type Phrase = List<Text>

pub fn phrases(quotation: Str) -> List<Phrase> { parts(quotation).map(part => words.keys(part)) }

// What lies between the ellipses.
pub fn parts(quotation: Str) -> List<Text> {
  plain = quotation.replace("\u{a0}", " ").replace(". . .", "…").replace("...", "…")
  plain.split_text("…").map(part => copy part)
}

pub fn passes(quotation: Str, excerpt: Str) -> Bool {
  claim result == is_borne_out(quotation, excerpt)

  place(phrases(quotation), words.keys(excerpt)) is not none
}

// Where each phrase starts among the words that were said, if they can all be found in order.
pub fn place(quoted: [Phrase], said: [Text]) -> List<Size>? {
  claim if result is some(starts) { appear_at(quoted, said, starts) }
  claim if result is none {
    every starts: List<Size> { not appear_at(quoted, said, starts) }
  }

  var found = List<Size>(), from: Size = 0
  for i, phrase in quoted {
    // Taking the earliest match leaves the most room for the phrases that follow.
    invariant every starts: List<Size> {
      if i < quoted.size and appear_at(quoted, said, starts) { from <= starts[i] }
    }

    start = find_phrase(phrase, said, from) else return none
    found.push(start)
    from = start + phrase.size
  }

  found
}

fn find_phrase(phrase: [Text], said: [Text], from: Size) -> Size? {
  claim if result is some(start) { from <= start and is_at(phrase, said, start) }
  claim every other: Size {
    if from <= other and is_at(phrase, said, other) { result is some(start) and start <= other }
  }

  for start in from..=said.size - phrase.size {
    if said[start..start + phrase.size] == phrase { return start }
  }

  none
}

pub spec fn is_borne_out(quotation: Str, excerpt: Str) -> Bool {
  any starts: List<Size> { appear_at(phrases(quotation), words.keys(excerpt), starts) }
}

// Each phrase is at its start, word for word, and is over before the next one begins.
pub spec fn appear_at(quoted: [Phrase], said: [Text], starts: [Size]) -> Bool {
  starts.size == quoted.size
    and (every i in 0..quoted.size { is_at(quoted[i], said, starts[i]) })
    and (every i in 1..quoted.size { starts[i - 1] + quoted[i - 1].size <= starts[i] })
}

pub spec fn is_at(phrase: [Text], said: [Text], start: Size) -> Bool {
  start + phrase.size <= said.size and said[start..start + phrase.size] == phrase
}
