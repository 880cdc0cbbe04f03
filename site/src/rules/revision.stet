// Carries the markup over when the article or a source is edited.
import diff
import ./asides
import ./carrying
import ./origins { SourceId }
import ./pairing { Pair }
import ./prose
import ./quote_marks { Quotation }
import ./span { Span }
import ./story { Fact, FactId, Link, Source, SourceKind, Story, are_apart }

// A claim has to be checked again if its sentence changes, or can't be told from a copy. One whose
// words are gone is dropped.
pub fn revise_article(edit story: Story, title: Str, text: Str) {
  claim identical(story, Story {
    ..old story,
    title,
    text,
    facts: story.facts,
    asides: story.asides,
  })

  claim every fact in story.facts {
    any was in old story.facts { is_carried_over(was, old story.text, fact, text) }
  }

  // A new or changed sentence never comes with words already set aside.
  claim every aside in story.asides {
    carrying.is_in_unchanged_sentence(aside.span, text, old story.text)
  }

  // A claim that's found word for word is kept, unless another has taken its place.
  claim every was in old story.facts { has_place(was, old story.text, story.facts, text) }
  claim are_apart(story.facts)
  claim every i in 1..story.facts.size {
    story.facts[i - 1].span.start <= story.facts[i].span.start
  }

  (changes, pairs) = (edits(story.text, text), pairing.pairs(story.text, text))
  (old_sentences, new_sentences) =
    (prose.verdict_sentences(story.text), prose.verdict_sentences(text))
  (old_quoted, new_quoted) =
    (quote_marks.whole_quotations(story.text), quote_marks.whole_quotations(text))
  (old_line, new_line) = (as_one_line(story.text), as_one_line(text))

  // Claims in an unchanged paragraph or sentence get their places first, wherever it has moved to,
  // and then those that can be found word for word.
  var kept = List<Fact>()
  queue = story.facts.sorted_by(
    it => (
      pairs.find_where(pair => pair.holds(it.span)) else pairs.size,
      only_place(it.span, story.text, text) is none,
    )
  )
  for at, fact in queue {
    invariant every it in kept {
      any was in story.facts { is_carried_over(was, story.text, it, text) }
    }

    invariant every was in queue[..at] { has_place(was, story.text, kept, text) }
    invariant are_apart(kept)

    guess = only_place(fact.span, story.text, text) else followed(fact.span, pairs, changes)
    span = free_part(guess, text, kept) else continue
    context = surroundings(reach(fact.span, old_quoted), story.text, old_sentences)
    is_same = fact.span.of_text(story.text) == span.of_text(text)
      and context == surroundings(reach(span, new_quoted), text, new_sentences)
    var moved = Fact { ..fact, span }
    if moved.earlier_wording is none {
      if not is_same {
        moved.earlier_wording = context
      } else if not pairing.is_settled(pairs, fact.span, span)
          and (is_repeated(context, old_line) or is_repeated(context, new_line)) {
        moved.earlier_wording = setting(fact.span, story.text, old_sentences)
      }
    }

    kept.push(moved)
  }

  story.asides = carrying.asides_in(text, story)
  story = Story { ..story, title, text, facts: kept.sorted_by(fact => fact.span.start) }
}

// The claim keeps its excerpts, contradictions and answers. It's marked as reworded just when it
// already was, or its words or its sentences have changed, or it may be on another copy of them.
// Then the sentence before is recorded too, to show which copy was checked.
pub spec fn is_carried_over(was: Fact, before: Str, fact: Fact, after: Str) -> Bool {
  sentences = sentences_of(was, before)
  has_changed =
    was.span.of_text(before) != fact.span.of_text(after) or sentences != sentences_of(fact, after)
  has_same_record(was, fact)
    and if was.earlier_wording is none and has_changed {
      fact.earlier_wording == sentences
    } else if was.earlier_wording is none and may_be_on_a_copy(was, before, fact, after) {
      fact.earlier_wording == setting(was.span, before, prose.verdict_sentences(before))
    } else {
      fact.earlier_wording == was.earlier_wording
    }
}

// That's never so of a sentence that comes once in each draft.
pub spec fn may_be_on_a_copy(was: Fact, before: Str, fact: Fact, after: Str) -> Bool {
  sentences = sentences_of(was, before)
  (is_repeated(sentences, as_one_line(before)) or is_repeated(sentences, as_one_line(after)))
    and not pairing.is_settled(pairing.pairs(before, after), was.span, fact.span)
}

fn is_repeated(part: Str, text: Str) -> Bool { places(part, text).size > 1 }

fn as_one_line(text: Str) -> Text {
  surroundings(Span { start: 0, end: text.size }, text, prose.verdict_sentences(text))
}

pub spec fn sentences_of(fact: Fact, text: Str) -> Text {
  surroundings(
    reach(fact.span, quote_marks.whole_quotations(text)),
    text,
    prose.verdict_sentences(text),
  )
}

// An underline, widened to the marks of each quotation that it has a word of, since the speaker may
// be named at either end.
fn reach(underline: Span, quoted: [Quotation]) -> Span {
  spec marked = quoted
    .filter(it => it.has_word_under(underline))
    .flat_map(it => it.pieces)
    .map(piece => with_a_byte_of_each_mark(piece))
  claim result.covers(underline) and every piece in marked { result.covers(piece) }
  claim result.start == underline.start or any piece in marked { piece.start == result.start }
  claim result.end == underline.end or any piece in marked { piece.end == result.end }

  var span = underline
  for piece in quoted.filter(it => it.has_word_under(underline)).flat_map(it => it.pieces) {
    span = span.joined(with_a_byte_of_each_mark(piece))
  }

  span
}

// A byte of each mark is enough to overlap the sentence that it's in.
fn with_a_byte_of_each_mark(piece: Span) -> Span {
  Span { start: max(piece.start - 1, 0), end: piece.end + 1 }
}

pub spec fn has_same_record(was: Fact, fact: Fact) -> Bool {
  identical(fact, Fact { ..was, span: fact.span, earlier_wording: fact.earlier_wording })
}

pub spec fn has_place(was: Fact, before: Str, facts: [Fact], after: Str) -> Bool {
  place = only_place(was.span, before, after) else return true
  prose.whole_words(after, place) != place or any fact in facts {
    (fact.id == was.id and fact.span == place) or fact.span.overlaps(place)
  }
}

// Moves an underline's ends. It keeps its excerpts, but they were linked to other words. The words
// that it leaves become unchecked.
pub fn redraw(edit story: Story, id: FactId, span: Span) {
  claim identical(story, Story { ..old story, facts: story.facts, asides: story.asides })
  claim every i, was in old story.facts {
    story.facts[i].span == was.span
      or every aside in story.asides { not aside.span.overlaps(was.span) }
  }

  claim every aside in story.asides {
    any was in old story.asides { was.span.covers(aside.span) and was.reason == aside.reason }
  }

  claim story.facts.size == old story.facts.size
  claim every i, was in old story.facts {
    fact = story.facts[i]
    identical(fact, was)
      or (fact.id == id
        and fact.span == span
        and has_same_record(was, fact)
        and fact.earlier_wording is not none)
  }

  spec has_unique_ids = every j in 0..old story.facts.size {
    every i in 0..j { old story.facts[i].id != old story.facts[j].id }
  }

  claim if has_unique_ids and are_apart(old story.facts) { are_apart(story.facts) }

  touched = story.facts.filter(it => it.span.overlaps(span)).map(it => it.id)
  if touched != [id] or not span.fits(story.text) { return }
  for edit fact in story.facts {
    if fact.id != id or fact.span == span { continue }
    if fact.earlier_wording is none { fact.earlier_wording = fact.span.of_text(story.text) }
    story.asides = asides.without(story.asides, fact.span)
    fact.span = span
  }
}

pub fn accept_wording(edit story: Story, id: FactId) {
  claim identical(story, Story { ..old story, facts: story.facts })
  claim story.facts.size == old story.facts.size
  claim every i, was in old story.facts {
    identical(story.facts[i], was)
      or (was.id == id and identical(story.facts[i], Fact { ..was, earlier_wording: none }))
  }

  if edit story.fact(id) is some(fact) { fact.earlier_wording = none }
}

// Evidence can't be edited away. If the new text lacks a linked excerpt, this changes nothing, and
// returns that excerpt.
pub fn revise_source(
  edit story: Story,
  id: SourceId,
  name: Str,
  kind: SourceKind,
  text: Str,
) -> Text? {
  claim if result is some(lost) {
    identical(story, old story) and any fact in story.facts {
      any link in fact.links { link.source == id and story.excerpt(link) == lost }
    }
  }

  claim if result is some(lost) { not has_whole(lost, text) }
  claim if result is none and (old story).source(id) is some(was) {
    story.source(id) == Source { ..was, name, kind, text }
  }

  // Nothing else changes but where the excerpts lie, and each still has its words.
  claim identical(story, Story { ..old story, sources: story.sources, facts: story.facts })
  claim story.sources.size == old story.sources.size and story.facts.size == old story.facts.size
  claim every i, was in old story.sources { was.id == id or story.sources[i] == was }
  claim every i, was in old story.facts { has_same_links(was, story.facts[i]) }
  claim every i, was in old story.facts {
    every j, link in was.links {
      story.cited_words(story.facts[i].links[j]) == (old story).cited_words(link)
    }
  }

  changes = edits((try story.source(id)).text, text)
  var facts = copy story.facts
  for i, was in story.facts {
    invariant facts.size == story.facts.size
    invariant every k in i..facts.size { identical(facts[k], story.facts[k]) }
    invariant every k in 0..i { has_same_links(story.facts[k], facts[k]) }
    invariant every k in 0..i {
      every j, link in story.facts[k].links {
        is_moved(story, link, facts[k].links[j].span, id, text)
      }
    }

    edit fact = facts[i]
    for j, link in was.links {
      invariant has_same_links(was, fact)
      invariant every k in j..was.links.size { fact.links[k] == was.links[k] }
      invariant every k in 0..j { is_moved(story, was.links[k], fact.links[k].span, id, text) }

      if link.source != id { continue }
      excerpt = story.excerpt(link)
      fact.links[j].span =
        find_again(excerpt, text, carried(link.span, changes)) else return excerpt
    }
  }

  story.facts = facts
  if edit story.source(id) is some(source) {
    (source.name, source.kind, source.text) = (name, kind, text)
  }

  prove every cited: SourceId {
    story.sources.find_where(it => it.id == cited)
      == (old story).sources.find_where(it => it.id == cited)
  }

  prove every link: Link {
    story.cited_words(link)
      == if link.source == id {
        text.slice(link.span.start, link.span.end)
      } else {
        (old story).cited_words(link)
      }
  }

  none
}

// An excerpt that has other words around it than it had, with the sentences that it's now in.
pub data Reframed { claim_number: Int, sentences: Text }

// The excerpts that keep their words in a source's new text, but may no longer mean the same.
pub fn reframed(story: Story, id: SourceId, text: Str) -> List<Reframed> {
  source = story.source(id) else return []
  var trial = copy story
  if revise_source(edit trial, id, source.name, source.kind, text) is not none { return [] }
  (old_sentences, new_sentences) =
    (prose.verdict_sentences(source.text), prose.verdict_sentences(text))
  var found = List<Reframed>()
  for i, fact in story.facts {
    for j, link in fact.links {
      if link.source != id { continue }
      span = trial.facts[i].links[j].span
      if setting(link.span, source.text, old_sentences) != setting(span, text, new_sentences) {
        found.push(Reframed {
          claim_number: i + 1,
          sentences: surroundings(span, text, new_sentences),
        })
      }
    }
  }

  found
}

// A span's sentences and the one before them, which may say who's meant, or be the question that
// they answer.
fn setting(span: Span, text: Str, sentences: [Span]) -> Text {
  previous = sentences.last_where(it => it.end <= span.start) else span
  surroundings(previous.joined(span), text, sentences)
}

// The two differ only in where their excerpts lie.
pub spec fn has_same_links(was: Fact, fact: Fact) -> Bool {
  identical(fact, Fact { ..was, links: fact.links })
    and fact.links.size == was.links.size
    and every j, link in fact.links { link == Link { ..was.links[j], span: link.span } }
}

// The excerpt is in the text, and not just inside longer words.
pub spec fn has_whole(excerpt: Str, text: Str) -> Bool {
  any span: Span {
    is_place_of(excerpt, text, span) and prose.whole_words(text, span) == span
  }
}

// Whether `span` has the link's words, once the source `id` has been given `text`.
spec fn is_moved(story: Story, link: Link, span: Span, id: SourceId, text: Str) -> Bool {
  if link.source == id {
    story.cited_words(link) == text.slice(span.start, span.end)
  } else {
    span == link.span
  }
}

fn find_again(excerpt: Str, text: Str, guess: Span) -> Span? {
  claim (result is not none) == has_whole(excerpt, text)
  claim if result is some(span) {
    text.slice(span.start, span.end) == excerpt and prose.whole_words(text, span) == span
  }

  nearest_first = places(excerpt, text).sorted_by(span => (span.start - guess.start).abs())
  nearest_first.first_where(span => prose.whole_words(text, span) == span)
}

fn places(part: Str, text: Str) -> List<Span> {
  claim every span in result { is_place_of(part, text, span) }
  claim every span: Span {
    if is_place_of(part, text, span) { result.has(span) }
  }

  claim every i in 1..result.size { result[i - 1].start < result[i].start }

  var found = List<Span>(), from = 0
  while from < text.size and text.bytes[from..].find_bytes(part) is some(offset) {
    invariant every span in found { span.start < from and is_place_of(part, text, span) }
    invariant every span: Span {
      if span.start < from and is_place_of(part, text, span) { found.has(span) }
    }

    found.push(Span { start: 0, end: part.size }.shifted(from + offset))
    from += offset + 1
  }

  found
}

pub spec fn is_place_of(part: Str, text: Str, span: Span) -> Bool {
  span.start < text.size
    and span.end == span.start + part.size
    and appears_at(text, part, span.start)
}

pub spec fn is_only_place_of(part: Str, text: Str, span: Span) -> Bool {
  is_place_of(part, text, span) and every other: Span {
    if is_place_of(part, text, other) { other == span }
  }
}

fn only_place(span: Span, before: Str, after: Str) -> Span? {
  claim every place: Span {
    if is_only_place_of(span.of_text(before), before, span)
        and is_only_place_of(span.of_text(before), after, place) {
      result == place
    }
  }

  wording = span.of_text(before)
  found = places(wording, after)
  if found.size == 1 and places(wording, before).size == 1 { found[0] } else { none }
}

fn followed(span: Span, pairs: [Pair], changes: [Edit]) -> Span {
  pair = pairs.first_where(it => it.holds(span)) else return carried(span, changes)
  pair.carry(span)
}

// Two claims may both be carried into one rewritten passage, and then the first has it.
fn free_part(wanted: Span, text: Str, placed: [Fact]) -> Span? {
  claim if result is some(free) {
    every fact in placed { not fact.span.overlaps(free) }
  }

  claim if prose.whole_words(text, wanted) == wanted {
    result == wanted or any fact in placed { fact.span.overlaps(wanted) }
  }

  var span = wanted
  for fact in placed {
    if not fact.span.overlaps(span) { continue }
    span = if span.start < fact.span.start {
      Span { ..span, end: fact.span.start }
    } else {
      Span { ..span, start: min(fact.span.end, span.end) }
    }
  }

  whole = try prose.whole_words(text, span)
  if placed.any(fact => fact.span.overlaps(whole)) { none } else { whole }
}

// The sentences that a span lies in, on one line, so that moving a break beside it isn't an edit.
fn surroundings(span: Span, text: Str, sentences: [Span]) -> Text {
  prose.on_one_line(sentences.filter(it => it.overlaps(span)).map(it => it.of_text(text)).join(" "))
}

// A stretch of the old text, and what took its place in the new one.
data Edit { before: Span, after: Span }

fn edits(before: Str, after: Str) -> List<Edit> {
  var found = List<Edit>(), old_at = 0, new_at = 0, follows_edit = false
  for segment in diff.words(before, after) {
    var change = Edit {
      before: Span { start: old_at, end: old_at },
      after: Span { start: new_at, end: new_at },
    }

    if segment.kind != :added { old_at += segment.text.size }
    if segment.kind != :removed { new_at += segment.text.size }
    if segment.kind != :same {
      if follows_edit and found.pop() is some(begun) { change = begun }
      found.push(Edit {
        before: Span { ..change.before, end: old_at },
        after: Span { ..change.after, end: new_at },
      })
    }

    follows_edit = segment.kind != :same
  }

  found
}

// An end that falls in a rewritten stretch moves outward, to take in the new words.
fn carried(span: Span, changes: [Edit]) -> Span {
  var start = span.start, end = span.end
  if changes.last_where(it => it.before.start <= span.start) is some(change) {
    start = if start < change.before.end {
      change.after.start
    } else {
      change.after.end + start - change.before.end
    }
  }

  if changes.last_where(it => it.before.start < span.end) is some(change) {
    end = change.after.end + max(0, end - change.before.end)
  }

  Span { start, end }
}
