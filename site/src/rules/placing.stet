// Decides where each claim goes in a new draft.
import ./occurrences
import ./pairing { Pair }
import ./prose
import ./span { Span }
import ./story { Fact }
import ./text_diff { Edit }

// Where an underline goes, unless another has taken the place.
pub fn wanted_place(span: Span, before: Str, after: Str, pairs: [Pair], changes: [Edit]) -> Span {
  // Words that come once in each draft can only be there.
  if only_place(span, before, after) is some(place) { return place }

  // Words that are repeated go with their paragraph or sentence, if that's unchanged.
  if pairs.first_where(it => it.holds(span)) is some(pair) { return pair.carry(span) }

  // The rest follow the diff, which can't tell a move from a cut.
  text_diff.span_after(span, changes)
}

// The order in which claims take their places, so that a guess never crowds out a surer one. Those
// in an unchanged paragraph or sentence come first, then those that are found word for word, and
// last those that follow the diff.
pub fn surest_first(facts: [Fact], before: Str, after: Str, pairs: [Pair]) -> List<Fact> {
  claim is_permutation(result, facts)

  var word_for_word = List<Fact>(), others = List<Fact>()
  for fact in facts {
    is_found = only_place(fact.span, before, after) is not none
    if is_found { word_for_word.push(fact) } else { others.push(fact) }
  }

  var unchanged = List<Fact>(), waiting = word_for_word + others
  for pair in pairs {
    unchanged.append(waiting.filter(it => pair.holds(it.span)))
    waiting.retain(it => not pair.holds(it.span))
  }

  unchanged + waiting
}

pub fn only_place(span: Span, before: Str, after: Str) -> Span? {
  claim every place: Span {
    if occurrences.is_only_place_of(span.of_text(before), before, span)
        and occurrences.is_only_place_of(span.of_text(before), after, place) {
      result == place
    }
  }

  wording = span.of_text(before)
  found = occurrences.places(wording, after)
  if found.size == 1 and occurrences.places(wording, before).size == 1 { found[0] } else { none }
}

// Two claims may both be carried into one rewritten passage, and then the first has it.
pub fn free_part(wanted: Span, text: Str, placed: [Fact]) -> Span? {
  claim if result is some(free) {
    every fact in placed { not fact.span.overlaps(free) }
  }

  claim if prose.whole_words(text, wanted) == wanted {
    result == wanted or any fact in placed { fact.span.overlaps(wanted) }
  }

  var span = wanted
  for fact in placed {
    if not fact.span.overlaps(span) { continue }
    span = if span.start < fact.span.start {
      Span { ..span, end: fact.span.start }
    } else {
      Span { ..span, start: min(fact.span.end, span.end) }
    }
  }

  whole = try prose.whole_words(text, span)
  if placed.any(fact => fact.span.overlaps(whole)) { none } else { whole }
}
