// The changes that a checker makes to a story. Another tab may have removed what an id names, so
// each of them allows for that.
import ./asides
import ./origins { SourceId }
import ./span { Span }
import ./story {
  Fact, FactId, Link, LinkId, Provenance, Scope, Source, SourceKind, Stance, Story, are_apart,
  has_same_record,
}

// Each unanswered contradiction still stands against its claim, unless it's the one that's named.
pub spec fn keeps_contradictions_but(named: LinkId?, before: [Fact], after: [Fact]) -> Bool {
  after.size == before.size and every i, was in before {
    after[i].id == was.id and after[i].span == was.span and every it in was.links {
      if it.is_unanswered() and it.id != named { after[i].links.has(it) }
    }
  }
}

pub spec fn keeps_contradictions(before: [Fact], after: [Fact]) -> Bool {
  keeps_contradictions_but(none, before, after)
}

// Each claim keeps its scope and what's recorded of who repeats whom, and stays marked if it was
// reworded.
pub spec fn keeps_cautions(before: [Fact], after: [Fact]) -> Bool {
  after.size == before.size and every i, was in before {
    after[i].scope == was.scope
      and after[i].provenances == was.provenances
      and after[i].earlier_wording == was.earlier_wording
  }
}

// The same, except for how the source that's named knows.
pub spec fn keeps_provenances_but(named: SourceId, before: [Fact], after: [Fact]) -> Bool {
  after.size == before.size and every i, was in before {
    after[i].scope == was.scope
      and after[i].earlier_wording == was.earlier_wording
      and every id: SourceId {
        id == named or after[i].provenances.get(id) == was.provenances.get(id)
      }
  }
}

fn new_id(edit story: Story) -> Int {
  story.next_id += 1
  story.next_id - 1
}

// Underlines may not overlap, or a cleared one could hide one that's contradicted.
pub fn underline(edit story: Story, span: Span) -> FactId? {
  claim if are_apart(old story.facts) { are_apart(story.facts) }
  claim if result is some(made) {
    is_permutation(story.facts, old story.facts + [Fact { id: made, span }])
  } else {
    identical(story, old story)
  }

  if not span.fits(story.text) or story.facts.any(fact => fact.span.overlaps(span)) { return none }
  id = FactId(new_id(edit story))
  story.facts.push(Fact { id, span })
  story.facts.sort_by(fact => fact.span.start)
  id
}

// Moves an underline's ends. It keeps its excerpts, but they were linked to other words. The words
// that it leaves become unchecked.
pub fn redraw(edit story: Story, id: FactId, span: Span) {
  claim identical(story, Story { ..old story, facts: story.facts, asides: story.asides })
  claim every i, was in old story.facts {
    story.facts[i].span == was.span
      or every aside in story.asides { not aside.span.overlaps(was.span) }
  }

  claim every aside in story.asides {
    any was in old story.asides { was.span.covers(aside.span) and was.reason == aside.reason }
  }

  claim story.facts.size == old story.facts.size
  claim every i, was in old story.facts {
    fact = story.facts[i]
    identical(fact, was)
      or (fact.id == id
        and fact.span == span
        and has_same_record(was, fact)
        and fact.earlier_wording is not none)
  }

  spec has_unique_ids = every j in 0..old story.facts.size {
    every i in 0..j { old story.facts[i].id != old story.facts[j].id }
  }

  claim if has_unique_ids and are_apart(old story.facts) { are_apart(story.facts) }

  touched = story.facts.filter(it => it.span.overlaps(span)).map(it => it.id)
  if touched != [id] or not span.fits(story.text) { return }
  for edit fact in story.facts {
    if fact.id != id or fact.span == span { continue }
    if fact.earlier_wording is none { fact.earlier_wording = fact.span.of_text(story.text) }
    story.asides = asides.without(story.asides, fact.span)
    fact.span = span
  }
}

pub fn accept_wording(edit story: Story, id: FactId) {
  claim identical(story, Story { ..old story, facts: story.facts })
  claim story.facts.size == old story.facts.size
  claim every i, was in old story.facts {
    identical(story.facts[i], was)
      or (was.id == id and identical(story.facts[i], Fact { ..was, earlier_wording: none }))
  }

  if edit story.fact(id) is some(fact) { fact.earlier_wording = none }
}

// Its words become unchecked, even if they were set aside before they were underlined.
pub fn remove_fact(edit story: Story, id: FactId) {
  claim identical(story.facts, (old story.facts).filter(fact => fact.id != id))
  claim if (old story).fact(id) is some(was) {
    asides.is_cut_from(was.span, old story.asides, story.asides)
  }

  if story.fact(id)?.span is some(span) { story.asides = asides.without(story.asides, span) }
  story.facts.retain(fact => fact.id != id)
}

pub fn set_one_origin_enough(edit story: Story, id: FactId, is_enough: Bool) {
  claim keeps_contradictions(old story.facts, story.facts)
  claim keeps_cautions(old story.facts, story.facts) and story.sources == old story.sources

  if edit story.fact(id) is some(fact) { fact.is_one_origin_enough = is_enough }
}

pub fn set_scope(edit story: Story, id: FactId, scope: Scope) {
  claim identical(story, Story { ..old story, facts: story.facts })
  claim story.facts.size == old story.facts.size
  claim every i, was in old story.facts {
    identical(story.facts[i], was)
      or (was.id == id and identical(story.facts[i], Fact { ..was, scope }))
  }

  claim if story.fact(id) is some(changed) { changed.scope == scope }

  if edit story.fact(id) is some(fact) { fact.scope = scope }
}

pub fn set_note(edit story: Story, id: FactId, note: Str) {
  claim keeps_contradictions(old story.facts, story.facts)
  claim keeps_cautions(old story.facts, story.facts) and story.sources == old story.sources

  if edit story.fact(id) is some(fact) { fact.note = note }
}

pub fn add_source(edit story: Story, name: Str, kind: SourceKind, text: Str) -> SourceId {
  claim identical(story.facts, old story.facts)

  id = SourceId(new_id(edit story))
  story.sources.push(Source { id, name, kind, text })
  id
}

fn is_in_use(story: Story, id: SourceId) -> Bool {
  story.sources.any(source => source.provenance == :repeats(id))
    or story.facts.any(fact => fact.links.any(link => link.source == id))
    or story.facts.any(fact => fact.provenances.values().has(:repeats(id)))
}

// A source that's in use stays. Removing it would make a contradiction vanish, or turn those that
// repeat it into origins.
pub fn remove_source(edit story: Story, id: SourceId) -> Bool {
  claim result == not is_needed(old story, id)
  claim if result {
    story.sources == (old story.sources).filter(it => it.id != id)
  } else {
    identical(story, old story)
  }

  claim keeps_contradictions(old story.facts, story.facts)
  claim keeps_provenances_but(id, old story.facts, story.facts)

  if is_in_use(story, id) { return false }
  story.sources.retain(source => source.id != id)
  for edit fact in story.facts { fact.provenances.retain((source, _) => source != id) }
  true
}

pub spec fn is_needed(story: Story, id: SourceId) -> Bool {
  (any source in story.sources { source.provenance == :repeats(id) }) or any fact in story.facts {
    (any it in fact.links { it.source == id })
      or any _, provenance in fact.provenances { provenance == :repeats(id) }
  }
}

// Returns none if the claim already has that excerpt.
pub fn link(
  edit story: Story,
  fact_id: FactId,
  source: SourceId,
  span: Span,
  stance: Stance,
) -> LinkId? {
  claim keeps_contradictions(old story.facts, story.facts)
  claim keeps_cautions(old story.facts, story.facts) and story.sources == old story.sources
  claim if result is some(made) {
    any fact in story.facts {
      fact.id == fact_id and fact.links.has(Link { id: made, source, span, stance })
    }
  }

  if not span.fits((try story.source(source)).text) { return none }
  at = try story.facts.find_where(fact => fact.id == fact_id)
  if story.facts[at].links.any(it => it.source == source and it.span == span) { return none }
  id = LinkId(new_id(edit story))
  story.facts[at].links.push(Link { id, source, span, stance })
  id
}

pub fn unlink(edit story: Story, id: LinkId) {
  claim keeps_contradictions_but(id, old story.facts, story.facts)
  claim keeps_cautions(old story.facts, story.facts) and story.sources == old story.sources

  for edit fact in story.facts { fact.links.retain(it => it.id != id) }
}

pub fn answer(edit story: Story, id: LinkId, text: Str) {
  claim keeps_contradictions_but(id, old story.facts, story.facts)
  claim keeps_cautions(old story.facts, story.facts) and story.sources == old story.sources

  change_link(edit story, id, it => if it.stance == :contradicts { it.answer = text })
}

// An excerpt that's turned into a contradiction starts out unanswered.
pub fn set_stance(edit story: Story, id: LinkId, stance: Stance) {
  claim keeps_contradictions_but(id, old story.facts, story.facts)
  claim keeps_cautions(old story.facts, story.facts) and story.sources == old story.sources

  change_link(edit story, id, it => if it.stance != stance {
    it = Link { ..it, stance, answer: "" }
  })
}

fn change_link(edit story: Story, id: LinkId, change: fn(edit Link)) {
  for edit fact in story.facts {
    for edit it in fact.links {
      if it.id == id { change(edit it) }
    }
  }
}

pub fn set_provenance(edit story: Story, id: SourceId, provenance: Provenance) {
  claim identical(story.facts, old story.facts)
  claim if is_possible(old story, id, provenance) { story.source(id)?.provenance == provenance }
  claim story.sources.size == old story.sources.size
  claim every i, was in old story.sources { was.id == id or story.sources[i] == was }

  if not is_possible(story, id, provenance) { return }
  if edit story.source(id) is some(source) { source.provenance = provenance }
}

// Sets how a source knows about one claim. If that's how it usually knows, the claim keeps no
// provenance of its own for it.
pub fn override_provenance(
  edit story: Story,
  fact_id: FactId,
  id: SourceId,
  provenance: Provenance,
) {
  claim keeps_contradictions(old story.facts, story.facts)
  claim if is_possible(old story, id, provenance) and story.fact(fact_id) is some(changed) {
    story.source(id) is some(named)
      and (changed.provenances.get(id) else named.provenance) == provenance
  }

  claim story.sources == old story.sources
    and keeps_provenances_but(id, old story.facts, story.facts)

  if not is_possible(story, id, provenance) { return }
  is_usual = story.source(id)?.provenance == provenance
  edit fact = story.fact(fact_id) else return
  fact.provenances.retain((source, _) => source != id)
  if not is_usual { fact.provenances[id] = provenance }
}

pub fn is_possible(story: Story, id: SourceId, provenance: Provenance) -> Bool {
  if story.source(id) is none { return false }
  :repeats(other) = provenance else return true
  other != id and story.source(other) is not none
}
