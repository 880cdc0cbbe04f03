// Carries the markup over to a new draft of the article.
import ./aside_carrying
import ./context
import ./occurrences
import ./pairing
import ./placing
import ./prose
import ./quotations
import ./rewording { ParsedDraft }
import ./story { Fact, Story, are_apart, has_same_record }
import ./text_diff

// A claim has to be checked again if its sentence changes, or can't be told from a copy. One that
// finds no free place is dropped.
pub fn revise_article(edit story: Story, title: Str, text: Str) {
  claim identical(story, Story {
    ..old story,
    title,
    text,
    facts: story.facts,
    asides: story.asides,
  })

  claim every fact in story.facts {
    any was in old story.facts { is_carried_over(was, old story.text, fact, text) }
  }

  // A new or changed sentence never comes with words already set aside.
  claim every aside in story.asides {
    aside_carrying.is_in_unchanged_sentence(aside.span, text, old story.text)
  }

  // A claim that's found word for word is kept, unless another has taken its place.
  claim every was in old story.facts { has_place(was, old story.text, story.facts, text) }
  claim are_apart(story.facts)
  claim every i in 1..story.facts.size {
    story.facts[i - 1].span.start <= story.facts[i].span.start
  }

  pairs = pairing.pairs(story.text, text)
  changes = text_diff.edits(story.text, text)
  (before, after) = (ParsedDraft(story.text), ParsedDraft(text))
  queue = placing.surest_first(story.facts, story.text, text, pairs)
  var kept = List<Fact>()
  for at, fact in queue {
    invariant every it in kept {
      any was in story.facts { is_carried_over(was, story.text, it, text) }
    }

    invariant every was in queue[..at] { has_place(was, story.text, kept, text) }
    invariant are_apart(kept)

    wanted = placing.wanted_place(fact.span, story.text, text, pairs, changes)
    span = placing.free_part(wanted, text, kept) else continue
    var moved = Fact { ..fact, span }

    // One that's already Reworded goes on showing the wording that was checked.
    if moved.earlier_wording is none {
      moved.earlier_wording = rewording.earlier_wording(fact.span, before, span, after, pairs)
    }

    kept.push(moved)
  }

  story.asides = aside_carrying.asides_in(text, story)
  story = Story { ..story, title, text, facts: kept.sorted_by(fact => fact.span.start) }
}

// The claim keeps its excerpts, contradictions and answers. It's marked as reworded just when it
// already was, or its words or its sentences have changed, or it may be on another copy of them.
// Then the sentence before is recorded too, to show which copy was checked.
pub spec fn is_carried_over(was: Fact, before: Str, fact: Fact, after: Str) -> Bool {
  sentences = sentences_of(was, before)
  has_changed =
    was.span.of_text(before) != fact.span.of_text(after) or sentences != sentences_of(fact, after)
  has_same_record(was, fact)
    and if was.earlier_wording is none and has_changed {
      fact.earlier_wording == sentences
    } else if was.earlier_wording is none and may_be_on_a_copy(was, before, fact, after) {
      fact.earlier_wording
        == context.with_sentence_before(was.span, before, prose.verdict_sentences(before))
    } else {
      fact.earlier_wording == was.earlier_wording
    }
}

// That's never so of a sentence that comes once in each draft.
pub spec fn may_be_on_a_copy(was: Fact, before: Str, fact: Fact, after: Str) -> Bool {
  sentences = sentences_of(was, before)
  (occurrences.is_repeated(sentences, context.all_sentences(before))
      or occurrences.is_repeated(sentences, context.all_sentences(after)))
    and not pairing.is_settled(pairing.pairs(before, after), was.span, fact.span)
}

pub spec fn sentences_of(fact: Fact, text: Str) -> Text {
  context.own_sentences(
    rewording.reach(fact.span, quotations.whole_quotations(text)),
    text,
    prose.verdict_sentences(text),
  )
}

// If the claim's words come once in each draft, and are still whole words, an underline has them.
pub spec fn has_place(was: Fact, before: Str, facts: [Fact], after: Str) -> Bool {
  place = placing.only_place(was.span, before, after) else return true
  prose.whole_words(after, place) != place or any fact in facts {
    (fact.id == was.id and fact.span == place) or fact.span.overlaps(place)
  }
}
