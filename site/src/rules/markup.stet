// The changes that a checker makes to a story. Another tab may have removed what an id names, so
// each of them allows for that.
import ./origins { SourceId }
import ./span { Span }
import ./story { Fact, FactId, Link, LinkId, Provenance, Source, SourceKind, Stance, Story }

fn new_id(edit story: Story) -> Int {
  story.next_id += 1
  story.next_id - 1
}

// Underlines may not overlap, or a cleared one could hide one that's contradicted.
pub fn underline(edit story: Story, span: Span) -> FactId? {
  if not span.fits(story.text) or story.facts.any(fact => fact.span.overlaps(span)) { return none }
  id = FactId(new_id(edit story))
  story.facts.push(Fact { id, span })
  story.facts.sort_by(fact => fact.span.start)
  id
}

pub fn remove_fact(edit story: Story, id: FactId) { story.facts.retain(fact => fact.id != id) }

pub fn set_one_origin_enough(edit story: Story, id: FactId, is_enough: Bool) {
  if edit story.fact(id) is some(fact) { fact.is_one_origin_enough = is_enough }
}

pub fn set_note(edit story: Story, id: FactId, note: Str) {
  if edit story.fact(id) is some(fact) { fact.note = note }
}

pub fn add_source(edit story: Story, name: Str, kind: SourceKind, text: Str) -> SourceId {
  id = SourceId(new_id(edit story))
  story.sources.push(Source { id, name, kind, text })
  id
}

pub fn is_in_use(story: Story, id: SourceId) -> Bool {
  story.sources.any(source => source.provenance == :repeats(id))
    or story.facts.any(fact => fact.links.any(link => link.source == id))
    or story.facts.any(fact => fact.provenances.values().has(:repeats(id)))
}

// A source that's in use stays. Removing it would make a contradiction vanish, or turn those that
// repeat it into origins.
pub fn remove_source(edit story: Story, id: SourceId) -> Bool {
  if is_in_use(story, id) { return false }
  story.sources.retain(source => source.id != id)
  for edit fact in story.facts { fact.provenances.retain((source, _) => source != id) }
  true
}

// Returns none if the claim already has that excerpt.
pub fn link(
  edit story: Story,
  fact_id: FactId,
  source: SourceId,
  span: Span,
  stance: Stance,
) -> LinkId? {
  if not span.fits((try story.source(source)).text) { return none }
  at = try story.facts.find_where(fact => fact.id == fact_id)
  if story.facts[at].links.any(it => it.source == source and it.span == span) { return none }
  id = LinkId(new_id(edit story))
  story.facts[at].links.push(Link { id, source, span, stance })
  id
}

pub fn unlink(edit story: Story, id: LinkId) {
  for edit fact in story.facts { fact.links.retain(it => it.id != id) }
}

pub fn answer(edit story: Story, id: LinkId, text: Str) {
  change_link(edit story, id, it => if it.stance == :contradicts { it.answer = text })
}

// An excerpt that's turned into a contradiction starts out unanswered.
pub fn set_stance(edit story: Story, id: LinkId, stance: Stance) {
  change_link(edit story, id, it => if it.stance != stance {
    it = Link { ..it, stance, answer: "" }
  })
}

fn change_link(edit story: Story, id: LinkId, change: fn(edit Link)) {
  for edit fact in story.facts {
    for edit it in fact.links {
      if it.id == id { change(edit it) }
    }
  }
}

pub fn set_provenance(edit story: Story, id: SourceId, provenance: Provenance) {
  if not is_possible(story, id, provenance) { return }
  if edit story.source(id) is some(source) { source.provenance = provenance }
}

// Sets how a source knows about one claim. If that's how it usually knows, nothing is overridden.
pub fn override_provenance(
  edit story: Story,
  fact_id: FactId,
  id: SourceId,
  provenance: Provenance,
) {
  if not is_possible(story, id, provenance) { return }
  is_usual = story.source(id)?.provenance == provenance
  edit fact = story.fact(fact_id) else return
  fact.provenances.retain((source, _) => source != id)
  if not is_usual { fact.provenances[id] = provenance }
}

pub fn is_possible(story: Story, id: SourceId, provenance: Provenance) -> Bool {
  if story.source(id) is none { return false }
  :repeats(other) = provenance else return true
  other != id and story.source(other) is not none
}
