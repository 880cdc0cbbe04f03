// Follows chains of repetition to their origins, and counts each origin once.

pub type SourceId = distinct Int

// Who repeats whom. A source that isn't a key here knows firsthand.
pub type Repeats = Map<SourceId, SourceId>

// The sources that something passed through, from `source` backward. The trail ends at a source
// that knows firsthand, or just before it would go round in a circle.
pub fn trail(repeats: Repeats, source: SourceId) -> List<SourceId> {
  claim result.size > 0 and result[0] == source
  claim every i in 1..result.size { repeats.get(result[i - 1]) == result[i] }
  claim result[result.size - 1] == steps_back(repeats, source, result.size - 1)
  claim every member in result { result.has(repeats.get(member) else member) }

  var passed: List<SourceId> = [source]
  loop {
    next = repeats.get(passed[passed.size - 1]) else return passed
    if passed.has(next) { return passed }
    passed.push(next)
  }
}

// The source at the end of the trail. Sources that repeat each other in a circle have none.
pub fn origin(repeats: Repeats, source: SourceId) -> SourceId? {
  claim every end: SourceId { (result == end) == traces_to(repeats, source, end) }

  passed = trail(repeats, source)
  prove every steps: Size { passed.has(steps_back(repeats, source, steps)) } by {
    stays_among(repeats, source, passed, steps)
  }

  last = passed[passed.size - 1]
  if repeats.has(last) { none } else { last }
}

// The origins behind these sources. Each of them is one confirmation.
pub fn independent(repeats: Repeats, sources: [SourceId]) -> List<SourceId> {
  claim every end: SourceId {
    result.has(end) == any source in sources { traces_to(repeats, source, end) }
  }

  claim every j in 0..result.size {
    every i in 0..j { result[i] != result[j] }
  }

  // However many sources repeat one origin, they never pass for two.
  claim every end: SourceId {
    result.size <= 1 or any source in sources { not traces_to(repeats, source, end) }
  }

  var found = List<SourceId>()
  for source in sources {
    invariant every counted in found {
      any cited in sources {
        every end: SourceId { traces_to(repeats, cited, end) == (end == counted) }
      }
    }

    if origin(repeats, source) is some(end) and not found.has(end) { found.push(end) }
  }

  found
}

// Whether asking "who told you?" often enough leads to `end`, who was told by nobody.
pub spec fn traces_to(repeats: Repeats, source: SourceId, end: SourceId) -> Bool {
  not repeats.has(end) and any steps: Size { steps_back(repeats, source, steps) == end }
}

pub spec fn steps_back(repeats: Repeats, source: SourceId, steps: Int) -> SourceId {
  if steps <= 0 { return source }
  before = steps_back(repeats, source, steps - 1)
  repeats.get(before) else before
}

// If a group's members only repeat each other, no chain leads out of it.
proof fn stays_among(repeats: Repeats, source: SourceId, group: [SourceId], steps: Size) {
  require group.has(source)
  require every member in group { group.has(repeats.get(member) else member) }
  claim group.has(steps_back(repeats, source, steps))

  if steps > 0 { stays_among(repeats, source, group, steps - 1) }
}

pub spec fn is_closed(repeats: Repeats, group: [SourceId]) -> Bool {
  every member in group { group.has(repeats.get(member) else member) }
}

// If the source has an origin afterward, it had one before, which now leads to the same place.
pub spec fn leads_on(before: Repeats, after: Repeats, source: SourceId) -> Bool {
  every last: SourceId {
    if traces_to(after, source, last) {
      any end: SourceId {
        traces_to(before, source, end) and traces_to(after, end, last)
      }
    }
  }
}

// Each member that repeated another still repeats that one.
pub spec fn keeps_chains(before: Repeats, after: Repeats, group: [SourceId]) -> Bool {
  every member in group {
    if before.has(member) { after.get(member) == before.get(member) }
  }
}

pub proof fn longer_chains_lead_on(
  before: Repeats,
  after: Repeats,
  group: [SourceId],
  source: SourceId,
) {
  require group.has(source) and is_closed(before, group) and keeps_chains(before, after, group)
  claim leads_on(before, after, source)

  prove every steps: Size { follows(before, after, group, source, steps) } by {
    follows_at(before, after, group, source, steps)
  }
}

// After so many steps, the new chain is still on the old one, or has gone on from its origin.
spec fn follows(
  before: Repeats,
  after: Repeats,
  group: [SourceId],
  source: SourceId,
  steps: Size,
) -> Bool {
  reached = steps_back(after, source, steps)
  (reached == steps_back(before, source, steps) and group.has(reached)) or any taken in 0..steps {
    end = steps_back(before, source, taken)
    not before.has(end) and steps_back(after, end, steps - taken) == reached
  }
}

proof fn follows_at(
  before: Repeats,
  after: Repeats,
  group: [SourceId],
  source: SourceId,
  steps: Size,
) {
  require group.has(source) and is_closed(before, group) and keeps_chains(before, after, group)
  claim follows(before, after, group, source, steps)

  if steps > 0 { follows_at(before, after, group, source, steps - 1) }
}
