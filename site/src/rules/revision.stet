// Carries the markup over to a new draft of the article.
import ./carrying
import ./context
import ./occurrences
import ./pairing { Pair }
import ./prose
import ./quote_marks { Quotation }
import ./span { Span }
import ./story { Fact, Story, are_apart, has_same_record }
import ./text_diff

// A claim has to be checked again if its sentence changes, or can't be told from a copy. One whose
// words are gone is dropped.
pub fn revise_article(edit story: Story, title: Str, text: Str) {
  claim identical(story, Story {
    ..old story,
    title,
    text,
    facts: story.facts,
    asides: story.asides,
  })

  claim every fact in story.facts {
    any was in old story.facts { is_carried_over(was, old story.text, fact, text) }
  }

  // A new or changed sentence never comes with words already set aside.
  claim every aside in story.asides {
    carrying.is_in_unchanged_sentence(aside.span, text, old story.text)
  }

  // A claim that's found word for word is kept, unless another has taken its place.
  claim every was in old story.facts { has_place(was, old story.text, story.facts, text) }
  claim are_apart(story.facts)
  claim every i in 1..story.facts.size {
    story.facts[i - 1].span.start <= story.facts[i].span.start
  }

  (changes, pairs) = (text_diff.edits(story.text, text), pairing.pairs(story.text, text))
  (old_sentences, new_sentences) =
    (prose.verdict_sentences(story.text), prose.verdict_sentences(text))
  (old_quoted, new_quoted) =
    (quote_marks.whole_quotations(story.text), quote_marks.whole_quotations(text))
  (old_line, new_line) = (context.all_sentences(story.text), context.all_sentences(text))

  // Claims in an unchanged paragraph or sentence get their places first, wherever it has moved to,
  // and then those that can be found word for word.
  var kept = List<Fact>()
  queue = story.facts.sorted_by(
    it => (
      pairs.find_where(pair => pair.holds(it.span)) else pairs.size,
      only_place(it.span, story.text, text) is none,
    )
  )
  for at, fact in queue {
    invariant every it in kept {
      any was in story.facts { is_carried_over(was, story.text, it, text) }
    }

    invariant every was in queue[..at] { has_place(was, story.text, kept, text) }
    invariant are_apart(kept)

    guess = only_place(fact.span, story.text, text) else followed(fact.span, pairs, changes)
    span = free_part(guess, text, kept) else continue
    checked = context.own_sentences(reach(fact.span, old_quoted), story.text, old_sentences)
    is_same = fact.span.of_text(story.text) == span.of_text(text)
      and checked == context.own_sentences(reach(span, new_quoted), text, new_sentences)
    var moved = Fact { ..fact, span }
    if moved.earlier_wording is none {
      if not is_same {
        moved.earlier_wording = checked
      } else if not pairing.is_settled(pairs, fact.span, span)
          and (occurrences.is_repeated(checked, old_line)
            or occurrences.is_repeated(checked, new_line)) {
        moved.earlier_wording = context.with_sentence_before(fact.span, story.text, old_sentences)
      }
    }

    kept.push(moved)
  }

  story.asides = carrying.asides_in(text, story)
  story = Story { ..story, title, text, facts: kept.sorted_by(fact => fact.span.start) }
}

// The claim keeps its excerpts, contradictions and answers. It's marked as reworded just when it
// already was, or its words or its sentences have changed, or it may be on another copy of them.
// Then the sentence before is recorded too, to show which copy was checked.
pub spec fn is_carried_over(was: Fact, before: Str, fact: Fact, after: Str) -> Bool {
  sentences = sentences_of(was, before)
  has_changed =
    was.span.of_text(before) != fact.span.of_text(after) or sentences != sentences_of(fact, after)
  has_same_record(was, fact)
    and if was.earlier_wording is none and has_changed {
      fact.earlier_wording == sentences
    } else if was.earlier_wording is none and may_be_on_a_copy(was, before, fact, after) {
      fact.earlier_wording
        == context.with_sentence_before(was.span, before, prose.verdict_sentences(before))
    } else {
      fact.earlier_wording == was.earlier_wording
    }
}

// That's never so of a sentence that comes once in each draft.
pub spec fn may_be_on_a_copy(was: Fact, before: Str, fact: Fact, after: Str) -> Bool {
  sentences = sentences_of(was, before)
  (occurrences.is_repeated(sentences, context.all_sentences(before))
      or occurrences.is_repeated(sentences, context.all_sentences(after)))
    and not pairing.is_settled(pairing.pairs(before, after), was.span, fact.span)
}

pub spec fn sentences_of(fact: Fact, text: Str) -> Text {
  context.own_sentences(
    reach(fact.span, quote_marks.whole_quotations(text)),
    text,
    prose.verdict_sentences(text),
  )
}

// An underline, widened to the marks of each quotation that it has a word of, since the speaker may
// be named at either end.
fn reach(underline: Span, quoted: [Quotation]) -> Span {
  spec marked = quoted
    .filter(it => it.has_word_under(underline))
    .flat_map(it => it.pieces)
    .map(piece => with_a_byte_of_each_mark(piece))
  claim result.covers(underline) and every piece in marked { result.covers(piece) }
  claim result.start == underline.start or any piece in marked { piece.start == result.start }
  claim result.end == underline.end or any piece in marked { piece.end == result.end }

  var span = underline
  for piece in quoted.filter(it => it.has_word_under(underline)).flat_map(it => it.pieces) {
    span = span.joined(with_a_byte_of_each_mark(piece))
  }

  span
}

// A byte of each mark is enough to overlap the sentence that it's in.
fn with_a_byte_of_each_mark(piece: Span) -> Span {
  Span { start: max(piece.start - 1, 0), end: piece.end + 1 }
}

pub spec fn has_place(was: Fact, before: Str, facts: [Fact], after: Str) -> Bool {
  place = only_place(was.span, before, after) else return true
  prose.whole_words(after, place) != place or any fact in facts {
    (fact.id == was.id and fact.span == place) or fact.span.overlaps(place)
  }
}

fn only_place(span: Span, before: Str, after: Str) -> Span? {
  claim every place: Span {
    if occurrences.is_only_place_of(span.of_text(before), before, span)
        and occurrences.is_only_place_of(span.of_text(before), after, place) {
      result == place
    }
  }

  wording = span.of_text(before)
  found = occurrences.places(wording, after)
  if found.size == 1 and occurrences.places(wording, before).size == 1 { found[0] } else { none }
}

fn followed(span: Span, pairs: [Pair], changes: [text_diff.Edit]) -> Span {
  pair = pairs.first_where(it => it.holds(span)) else return text_diff.span_after(span, changes)
  pair.carry(span)
}

// Two claims may both be carried into one rewritten passage, and then the first has it.
fn free_part(wanted: Span, text: Str, placed: [Fact]) -> Span? {
  claim if result is some(free) {
    every fact in placed { not fact.span.overlaps(free) }
  }

  claim if prose.whole_words(text, wanted) == wanted {
    result == wanted or any fact in placed { fact.span.overlaps(wanted) }
  }

  var span = wanted
  for fact in placed {
    if not fact.span.overlaps(span) { continue }
    span = if span.start < fact.span.start {
      Span { ..span, end: fact.span.start }
    } else {
      Span { ..span, start: min(fact.span.end, span.end) }
    }
  }

  whole = try prose.whole_words(text, span)
  if placed.any(fact => fact.span.overlaps(whole)) { none } else { whole }
}
