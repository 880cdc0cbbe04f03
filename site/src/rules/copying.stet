// Copies one claim's excerpts to another.
import ./markup
import ./origins { SourceId }
import ./story { Fact, FactId, Link, LinkId, Provenance, Story }

pub type Records = Map<SourceId, Provenance>

// `opposed` counts the excerpts that were left because the claim has them the other way around.
pub type Outcome =
  | copied(added: Size, opposed: Size, brought: Records)
  | nothing_new(opposed: Size)
  | disputed(SourceId)
  | gone

pub fn can_give(other: Fact, to: FactId) -> Bool { other.id != to and not other.links.is_empty() }

pub fn copy_excerpts(edit story: Story, from: FactId, to: FactId) -> Outcome {
  giver = copy (story.fact(from) else return :gone)
  at = story.facts.find_where(fact => fact.id == to) else return :gone
  taker = copy story.facts[at]
  fresh = giver.links.filter(link => not taker.links.any(it => it.has_same_excerpt(link)))
  opposed = giver.links.count(
    link => taker.links.any(it => it.has_same_excerpt(link) and it.stance != link.stance)
  )
  if fresh.is_empty() { return :nothing_new(opposed) }

  brought = records_to_bring(story, giver, taker) catch dispute { return :disputed(dispute.source) }
  for source, provenance in brought { story.facts[at].provenances[source] = provenance }
  for link in fresh {
    id = LinkId(markup.new_id(edit story))
    story.facts[at].links.push(Link { ..link, id })
  }

  :copied(fresh.size, opposed, brought)
}

type Dispute { source: SourceId }

// Who repeats whom has to come with the excerpts, or one press release could pass for three
// origins.
fn records_to_bring(story: Story, giver: Fact, taker: Fact) -> Records {
  (given, held) = (sources_behind(story, giver), sources_behind(story, taker))
  var brought = Records()
  for source in story.sources {
    theirs = giver.provenances.get(source.id) else source.provenance
    ours = taker.provenances.get(source.id) else source.provenance
    if theirs == ours or not given.has(source.id) { continue }
    match settle(theirs, ours, taker.provenances.has(source.id), held.has(source.id)) {
      :theirs => brought[source.id] = theirs
      :ours => continue
      :neither => fail Dispute { source: source.id }
    }
  }

  brought
}

type Settlement = theirs | ours | neither

// Which account of a source stands, where the two claims differ. Repeating outranks firsthand, but
// what the checker recorded for the open claim is never replaced.
table settle(theirs: Provenance, ours: Provenance, is_recorded: Bool, is_held: Bool) -> Settlement {
  _          | _          | false | false => :theirs
  :firsthand | _          | _     | _     => :ours
  _          | :firsthand | false | _     => :theirs
  _          | _          | _     | _     => :neither
}

// Contradictions count too, since one can be turned into support.
fn sources_behind(story: Story, fact: Fact) -> List<SourceId> {
  repeats = story.repeats(fact.provenances)
  fact.links.flat_map(link => origins.trail(repeats, link.source))
}
