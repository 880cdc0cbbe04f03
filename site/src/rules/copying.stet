// Copies one claim's excerpts to another.
import ./origins { SourceId }
import ./story { Fact, FactId, Link, LinkId, Provenance, Provenances, Source, Story }

// `opposed` counts the excerpts that were left because the claim has them the other way around.
pub type Outcome =
  | copied(added: Size, opposed: Size, brought: Provenances)
  | nothing_new(opposed: Size)
  | disputed(SourceId)
  | gone

pub fn can_give(other: Fact, to: FactId) -> Bool { other.id != to and not other.links.is_empty() }

pub fn copy_excerpts(edit story: Story, from: FactId, to: FactId) -> Outcome {
  claim identical(story, Story { ..old story, facts: story.facts, next_id: story.next_id })
  claim if result is not :copied(_, _, _) { identical(story, old story) }

  // No claim changes but the open one, and that only gains.
  claim story.facts.size == old story.facts.size
  claim every i, was in old story.facts { was.id == to or identical(story.facts[i], was) }
  claim every i, was in old story.facts { only_gains(was, story.facts[i]) }

  claim (result == :gone) == ((old story).fact(from) is none or (old story).fact(to) is none)
  claim if (old story).fact(from) is some(other) and (old story).fact(to) is some(was) {
    lacking = other.links.filter(link => every it in was.links {
      it.source != link.source or it.span != link.span
    })

    match result {
      :copied(added, _, _) => added == lacking.size
        and added > 0
        and story.fact(to) is some(now)
        and ends_with_copies(now.links, was.links.size, lacking, old story.next_id)
      :nothing_new(_) => lacking.is_empty()
      :disputed(source) => other.provenances.get(source) != was.provenances.get(source)
      :gone => false
    }
  }

  // Excerpts that came to one origin for either claim don't come to two, nor a circle to one.
  claim if result is :copied(_, _, _) and have_distinct_ids(story.sources) {
    story.fact(to) is some(now)
      and (old story).fact(to) is some(was)
      and (old story).fact(from) is some(other)
      and splits_no_origin(old story, was, now.provenances)
      and splits_no_origin(old story, other, now.provenances)
  }

  giver = story.fact(from) else return :gone
  at = story.facts.find_where(fact => fact.id == to) else return :gone
  taker = story.facts[at]
  fresh = giver.links.filter(link => not taker.links.any(it => it.has_same_excerpt(link)))
  opposed = giver.links.count(
    link => taker.links.any(it => it.has_same_excerpt(link) and it.stance != link.stance)
  )
  if fresh.is_empty() { return :nothing_new(opposed) }

  provenances = merged_provenances(story, giver, taker) catch dispute {
    return :disputed(dispute.source)
  }

  var brought = copy provenances
  brought.retain((source, _) => not taker.provenances.has(source))
  var links = copy taker.links
  for i, link in fresh {
    invariant ends_with_copies(links, taker.links.size, fresh[..i], story.next_id)

    links.push(Link { ..link, id: LinkId(story.next_id + i) })
  }

  story.facts[at] = Fact { ..taker, links, provenances }
  story.next_id += fresh.size
  :copied(fresh.size, opposed, brought)
}

// The claim keeps its excerpts, in their order, and all else that the checker recorded for it.
pub spec fn only_gains(was: Fact, now: Fact) -> Bool {
  identical(now, Fact { ..was, links: now.links, provenances: now.provenances })
    and now.links.size >= was.links.size
    and (every i, link in was.links { now.links[i] == link })
    and every source, provenance in was.provenances { now.provenances.get(source) == provenance }
}

// Each copy differs from its original just in having a new id.
pub spec fn ends_with_copies(links: [Link], from: Size, originals: [Link], first_id: Int) -> Bool {
  links.size == from + originals.size and every i, original in originals {
    made = links[from + i]
    Int(made.id) == first_id + i and made == Link { ..original, id: made.id }
  }
}

pub spec fn have_distinct_ids(sources: [Source]) -> Bool {
  every j in 0..sources.size {
    every i in 0..j { sources[i].id != sources[j].id }
  }
}

// With these provenances, each of the claim's excerpts only reaches an origin by way of the one it
// had.
pub spec fn splits_no_origin(story: Story, fact: Fact, provenances: Provenances) -> Bool {
  opaque

  if story.repeats(fact.provenances) returns before and story.repeats(provenances) returns after {
    every link in fact.links { origins.leads_on(before, after, link.source) }
  }
}

type Dispute { source: SourceId }

// Who repeats whom has to come with the excerpts, or one press release could pass for three
// origins.
fn merged_provenances(story: Story, giver: Fact, taker: Fact) -> Provenances {
  claim if succeeds {
    every source, provenance in taker.provenances { result.get(source) == provenance }
  }

  claim if succeeds and have_distinct_ids(story.sources) {
    splits_no_origin(story, giver, result) and splits_no_origin(story, taker, result)
  }

  (given, held) = (sources_behind(story, giver), sources_behind(story, taker))
  var merged = copy taker.provenances
  for at, source in story.sources {
    invariant every id, provenance in taker.provenances { merged.get(id) == provenance }
    invariant if have_distinct_ids(story.sources) {
      every it in story.sources[at..] { merged.get(it.id) == taker.provenances.get(it.id) }
    }

    invariant if have_distinct_ids(story.sources) {
      every it in story.sources[..at] {
        (if given.has(it.id) { still_repeats(it, giver.provenances, merged) })
          and if held.has(it.id) { still_repeats(it, taker.provenances, merged) }
      }
    }

    theirs = source.provenance_in(giver.provenances)
    ours = source.provenance_in(taker.provenances)
    if theirs == ours or not given.has(source.id) { continue }
    match settle(theirs, ours, taker.provenances.has(source.id), held.has(source.id)) {
      :theirs => merged[source.id] = theirs
      :ours => continue
      :neither => fail Dispute { source: source.id }
    }
  }

  prove if have_distinct_ids(story.sources) {
    splits_no_origin(story, giver, merged) and splits_no_origin(story, taker, merged)
  } by {
    if have_distinct_ids(story.sources) {
      keeps_origins(story, giver, given, merged)
      keeps_origins(story, taker, held, merged)
    }
  }

  merged
}

spec fn still_repeats(source: Source, before: Provenances, after: Provenances) -> Bool {
  was = before.get(source.id) else source.provenance
  was == :firsthand or (after.get(source.id) else source.provenance) == was
}

proof fn keeps_origins(story: Story, fact: Fact, group: [SourceId], provenances: Provenances) {
  require have_distinct_ids(story.sources)
  require every link in fact.links { group.has(link.source) }
  require origins.is_closed(story.repeats(fact.provenances), group)
  require every it in story.sources {
    if group.has(it.id) { still_repeats(it, fact.provenances, provenances) }
  }

  claim splits_no_origin(story, fact, provenances)

  if story.repeats(fact.provenances) returns before and story.repeats(provenances) returns after {
    prove every link in fact.links { origins.leads_on(before, after, link.source) } by {
      origins.longer_chains_lead_on(before, after, group, link.source)
    }
  }
}

type Settlement = theirs | ours | neither

// Which account of a source stands, where the two claims differ. Repeating outranks firsthand, but
// what the checker recorded for the open claim is never replaced.
table settle(theirs: Provenance, ours: Provenance, is_recorded: Bool, is_held: Bool) -> Settlement {
  _          | _          | false | false => :theirs
  :firsthand | _          | _     | _     => :ours
  _          | :firsthand | false | _     => :theirs
  _          | _          | _     | _     => :neither
}

// Contradictions count too, since one can be turned into support.
fn sources_behind(story: Story, fact: Fact) -> List<SourceId> {
  claim every link in fact.links { result.has(link.source) }
  claim origins.is_closed(story.repeats(fact.provenances), result)

  repeats = story.repeats(fact.provenances)
  fact.links.flat_map(link => origins.trail(repeats, link.source))
}
