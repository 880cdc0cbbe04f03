// Decides whether an excerpt bears out a direct quotation.
//
// The words have to be there in order, and side by side unless an ellipsis admits to a cut. Order
// alone would let "I did take it" pass against "I did not take it". Nor can they stop in the
// middle of a hyphenated word, or "toxic" would pass against "non-toxic".
import ./hyphens
import ./span { Span }
import ./words { Word }

const ellipses: List<Text> = ["…", "...", ". . .", ".\u{a0}.\u{a0}.", ". .\u{a0}.", ".\u{a0}. ."]

// The keys of a run of words that has no ellipsis in it.
pub type Phrase = List<Text>

// The quotation's words, parted wherever an ellipsis lies between two of them.
pub fn phrases(quotation: Str) -> List<Phrase> {
  // No word is lost, added or moved.
  claim result.flat_map(phrase => phrase) == words.keys(quotation)

  // There's a break for each ellipsis, and each break is at one.
  spec quoted = words.split(quotation)
  claim result.size
    == 1 + range_list(0, quoted.size).count(i => follows_ellipsis(quotation, quoted, i))
  claim every k in 1..result.size {
    result[k - 1].size > 0
      and follows_ellipsis(quotation, quoted, result[..k].flat_map(phrase => phrase).size)
  }

  all = words.split(quotation)
  var found = List<Phrase>(), current = Phrase()
  for i, word in all {
    invariant found.flat_map(phrase => phrase) + current == all[..i].map(it => it.key)
    invariant i == 0 or current.size > 0
    invariant every k in 1..=found.size {
      found[k - 1].size > 0
        and follows_ellipsis(quotation, all, found[..k].flat_map(phrase => phrase).size)
    }

    if i > 0 and has_ellipsis(quotation[all[i - 1].span.end..word.span.start]) {
      found.push(replace(edit current, []))
    }

    current.push(word.key)
  }

  found.push(current)
  found
}

// Many claims can share one long quotation, so this only splits each of them once.
pub type Phrasebook { known: Map<Text, List<Phrase>> }
  claim every quotation, found in @known { found == phrases(quotation) }

pub fn Phrasebook.new() -> Phrasebook { Phrasebook { known: Map() } }

pub fn Phrasebook.look_up(edit self, quotation: Str) -> List<Phrase> {
  claim result == phrases(quotation)

  if @known.get(quotation) is some(found) { return found }
  found = phrases(quotation)
  @known[quotation] = found
  found
}

fn has_ellipsis(gap: Str) -> Bool { ellipses.any(ellipsis => gap.contains(ellipsis)) }

pub spec fn follows_ellipsis(quotation: Str, all: [Word], at: Int) -> Bool {
  if not (0 < at < all.size) { return false }
  (from, to) = (all[at - 1].span.end, all[at].span.start)
  from <= to <= quotation.size
    and any ellipsis in ellipses { quotation.bytes[from..to].contains(ellipsis) }
}

// This needs the whole source, since the excerpt may itself be half of a hyphenated word.
pub fn passes_in(quoted: [Phrase], source: Str, excerpt: Span) -> Bool {
  claim result == is_borne_out(quoted, source, excerpt)

  place(quoted, words.keys(excerpt.of_text(source)), joints(source, excerpt)) is not none
}

// The gaps that are inside a hyphenated word. Gap 0 is before the excerpt's first word, and the
// last is after its last.
pub fn joints(source: Str, excerpt: Span) -> List<Size> {
  spec said = words.spans(excerpt.of_text(source))
  claim every gap: Size {
    result.has(gap)
      == ((gap < said.size and hyphens.is_at_hyphen(source, excerpt.start + said[gap].start))
        or (0 < gap <= said.size
          and hyphens.is_at_hyphen(source, excerpt.start + said[gap - 1].end)))
  }

  var found = List<Size>()
  for i, word in words.spans(excerpt.of_text(source)) {
    invariant every gap: Size {
      found.has(gap)
        == ((gap < i and hyphens.is_at_hyphen(source, excerpt.start + said[gap].start))
          or (0 < gap <= i and hyphens.is_at_hyphen(source, excerpt.start + said[gap - 1].end)))
    }

    if hyphens.is_at_hyphen(source, excerpt.start + word.start) { found.push(i) }
    if hyphens.is_at_hyphen(source, excerpt.start + word.end) { found.push(i + 1) }
  }

  found
}

// Where each phrase starts among the words that were said, if they can all be found in order.
pub fn place(quoted: [Phrase], said: [Text], joined: [Size]) -> List<Size>? {
  claim if result is some(starts) { appear_at(quoted, said, joined, starts) }
  claim if result is none {
    every starts: List<Size> { not appear_at(quoted, said, joined, starts) }
  }

  var found = List<Size>(), from: Size = 0
  for i, phrase in quoted {
    // Taking the earliest match leaves the most room for the phrases that follow.
    invariant every starts: List<Size> {
      if i < quoted.size and appear_at(quoted, said, joined, starts) { from <= starts[i] }
    }

    start = find_phrase(phrase, said, joined, from) else return none
    found.push(start)
    from = start + phrase.size
  }

  found
}

fn find_phrase(phrase: [Text], said: [Text], joined: [Size], from: Size) -> Size? {
  claim if result is some(start) { from <= start and is_at(phrase, said, joined, start) }
  claim every other: Size {
    if from <= other and is_at(phrase, said, joined, other) {
      result is some(start) and start <= other
    }
  }

  for start in from..=said.size - phrase.size {
    if said[start..start + phrase.size] == phrase
        and not joined.has(start)
        and not joined.has(start + phrase.size) {
      return start
    }
  }

  none
}

pub spec fn is_borne_out(quoted: [Phrase], source: Str, excerpt: Span) -> Bool {
  any starts: List<Size> {
    appear_at(quoted, words.keys(excerpt.of_text(source)), joints(source, excerpt), starts)
  }
}

// Each phrase is at its start, word for word, and is over before the next one begins. None begins
// or ends inside a hyphenated word.
pub spec fn appear_at(quoted: [Phrase], said: [Text], joined: [Size], starts: [Size]) -> Bool {
  starts.size == quoted.size
    and (every i in 0..quoted.size { is_at(quoted[i], said, joined, starts[i]) })
    and (every i in 1..quoted.size { starts[i - 1] + quoted[i - 1].size <= starts[i] })
}

pub spec fn is_at(phrase: [Text], said: [Text], joined: [Size], start: Size) -> Bool {
  start + phrase.size <= said.size
    and said[start..start + phrase.size] == phrase
    and not joined.has(start)
    and not joined.has(start + phrase.size)
}
