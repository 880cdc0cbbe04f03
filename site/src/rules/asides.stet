// Sets words aside as having nothing to check, and takes that back.
import ./coverage { annotations_of, state_of }
import ./outline { ArticleWord, Outline }
import ./span { Span }
import ./story { Aside, Story }
import ./words { has_letter_or_digit }

pub type Outcome = done | needs_reason | outdated

// The words that setting a selection aside would change.
fn unchecked_in(story: Story, outline: Outline, selection: Span) -> List<ArticleWord> {
  annotations = annotations_of(story)
  outline.words.filter(
    word => selection.covers(word.span) and state_of(annotations, word) == :unchecked
  )
}

// `outline` is of the text that the selection was made in, which another tab may have replaced.
pub fn set_aside(edit story: Story, outline: Outline, selection: Span, reason: Str) -> Outcome {
  claim identical(story, Story { ..old story, asides: story.asides })
  claim if result != :done { identical(story, old story) }
  claim (result == :outdated) == (outline.text != story.text or not selection.fits(story.text))

  spec has_risk = any word in outline.words {
    word.is_risky
      and selection.covers(word.span)
      and state_of(annotations_of(old story), word) == :unchecked
  }

  claim (result == :needs_reason)
    == (result != :outdated and has_risk and not has_letter_or_digit(reason))
  claim result != :done or every word in outline.words {
    was = state_of(annotations_of(old story), word)
    if selection.covers(word.span) and was == :unchecked {
      state_of(annotations_of(story), word) is :set_aside(given) and given == reason
    } else {
      state_of(annotations_of(story), word) == was
    }
  }

  if outline.text != story.text or not selection.fits(story.text) { return :outdated }
  chosen = unchecked_in(story, outline, selection)
  if chosen.any(word => word.is_risky) and not has_letter_or_digit(reason) { return :needs_reason }
  if not chosen.is_empty() { story.asides.push(Aside { span: selection, reason }) }
  :done
}

// Makes the set-aside words of a selection unchecked. `seen` is the text that it was made in.
pub fn take_back(edit story: Story, seen: Str, selection: Span) {
  claim identical(story, Story { ..old story, asides: story.asides })
  claim if seen == story.text and selection.fits(seen) {
    is_cut_from(selection, old story.asides, story.asides)
  } else {
    identical(story, old story)
  }

  if seen == story.text and selection.fits(seen) { story.asides = without(story.asides, selection) }
}

// Nothing in the gap is set aside any longer, and all else is, with the reasons that it had.
pub spec fn is_cut_from(gap: Span, before: [Aside], after: [Aside]) -> Bool {
  (every aside in after {
    not aside.span.overlaps(gap)
      and any was in before { was.span.covers(aside.span) and was.reason == aside.reason }
  })
    and every was in before {
      every word: Span {
        if was.span.covers(word) and not word.is_empty() and not word.overlaps(gap) {
          any aside in after { aside.span.covers(word) and aside.reason == was.reason }
        }
      }
    }
}

pub fn without(all: [Aside], gap: Span) -> List<Aside> {
  claim is_cut_from(gap, all, result)

  var kept = List<Aside>()
  for aside in all {
    if not aside.span.overlaps(gap) {
      kept.push(aside)
      continue
    }

    if aside.span.start < gap.start {
      kept.push(Aside { ..aside, span: Span { ..aside.span, end: gap.start } })
    }

    if gap.end < aside.span.end {
      kept.push(Aside { ..aside, span: Span { ..aside.span, start: gap.end } })
    }
  }

  kept
}
