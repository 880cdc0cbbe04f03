import ./helpers { caption_story, verdict_of }
import ./markup
import ./span { Span }
import ./story { Stance }
import ./story_file
import ./verdict

// Claims go by their numbers here.
fn copy_between(edit story: Story, from: Int, to: Int) -> Outcome {
  (giver, taker) = (story.facts[from - 1].id, story.facts[to - 1].id)
  copy_excerpts(edit story, giver, taker)
}

fn link_by_hand(edit story: Story, number: Int, link: Link) {
  id = story.facts[number - 1].id
  _ = markup.link(edit story, id, link.source, link.span, link.stance) else panic("it's new")
}

test "the copies have ids of their own, and bring their stances and answers" {
  var story = caption_story()
  expect copy_between(edit story, 1, 8) == :copied(3, 0, Map())
  expect story.facts[7].links.map(it => Link { ..it, id: LinkId(0) })
    == story.facts[0].links.map(it => Link { ..it, id: LinkId(0) })
  expect verdict_of(story, number: 8) == :cleared
  expect story_file.decode(story_file.encode(story)) == story
}

test "an excerpt that the claim already has keeps its own stance and answer" {
  var story = caption_story()
  link_by_hand(edit story, 8, Link { ..story.facts[0].links[0], stance: :contradicts })
  link_by_hand(edit story, 8, copy story.facts[0].links[2])
  own = copy story.facts[7].links
  expect copy_between(edit story, 1, 8) == :copied(1, 1, Map())
  expect story.facts[7].links[..2] == own and verdict_of(story, number: 8) == :contradicted
  before = copy story
  expect copy_between(edit story, 1, 8) == :nothing_new(1) and story == before
}

test "the claim keeps its own note, choice, One is enough and mark as reworded" {
  var story = caption_story()
  marked = each(0, 7)
  story.facts[marked] = Fact {
    ..story.facts[marked],
    note: "Caption",
    scope: :quoted_words,
    is_one_origin_enough: true,
    earlier_wording: "It shut.",
  }

  was = copy story.facts[7]
  expect copy_between(edit story, 1, 8) == :copied(3, 0, Map())
  expect Fact { ..story.facts[7], links: [] } == was
  expect verdict_of(story, number: 8) == (if marked == 7 { :reworded } else { :cleared })
}

test "nothing changes if either claim is gone, or the other has nothing to give" {
  var story = caption_story()
  (before, first) = (copy story, story.facts[0].id)
  expect copy_excerpts(edit story, first, FactId(999)) == :gone
  expect copy_excerpts(edit story, FactId(999), first) == :gone
  expect copy_between(edit story, each(1, 9), 1) == :nothing_new(0) and story == before
}

test "one press release is still one origin, and a circle is still none" {
  var story = caption_story()
  expect copy_between(edit story, 3, 8) == :copied(4, 0, story.facts[2].provenances)
  expect copy_between(edit story, 7, 9) == :copied(2, 0, story.facts[6].provenances)
  expect verdict_of(story, number: 8) == :thin and verdict_of(story, number: 9) == :unconfirmed
}

test "a source that was linked by hand comes to repeat whom it does for the other claim" {
  var story = caption_story()
  link_by_hand(edit story, 8, copy story.facts[2].links[0])
  expect copy_between(edit story, 3, 8) == :copied(3, 0, story.facts[2].provenances)
  expect verdict_of(story, number: 8) == :thin
}

test "a source that's firsthand for the other claim doesn't split the open claim's one origin" {
  var story = caption_story()
  (courier, release) = (copy story.facts[2].links[1], copy story.facts[2].links[3])
  link_by_hand(edit story, 9, Link { ..courier, span: Span { start: 0, end: 8 } })
  markup.override_provenance(edit story, story.facts[8].id, courier.source, :firsthand)
  for link in [courier, release] { link_by_hand(edit story, 8, link) }
  expect copy_between(edit story, 9, 8) == :copied(1, 0, Map())
    and verdict_of(story, number: 8) == :thin
  expect copy_between(edit story, 9, 10) == :copied(1, 0, story.facts[8].provenances)
}

test "a copy is refused if the claims have a source repeating different ones" {
  var story = caption_story()
  (before, radio) = (copy story, story.facts[6].links[0].source)
  expect copy_between(edit story, 7, 3) == :disputed(radio) and story == before
}

type Which = Int where 0 <= it <= 3

type Step =
  | link(fact: Bool, source: Which, start: Bool, stance: Stance)
  | usually(source: Which, repeated: Which?)
  | for_one(fact: Bool, source: Which, repeated: Which?)

// Two claims and four sources, marked up by the steps.
fn story_after(steps: [Step]) -> Story {
  var story = Story("Story", "a b")
  (first, second) = (Span { start: 0, end: 1 }, Span { start: 2, end: 3 })
  ids = ["A", "B", "C", "D"].map(name => markup.add_source(edit story, name, :notes, "a b"))
  facts = [first, second].map(span => markup.underline(edit story, span) else panic("it fits"))
  for step in steps {
    match step {
      :link(is_second, source, is_first, stance) => {
        span = if is_first { first } else { second }
        _ = markup.link(edit story, facts[Int(is_second)], ids[source], span, stance)
      }
      :usually(source, repeated) =>
        markup.set_provenance(edit story, ids[source], told_by(ids, repeated))
      :for_one(is_second, source, repeated) => markup.override_provenance(
        edit story,
        facts[Int(is_second)],
        ids[source],
        told_by(ids, repeated),
      )
    }
  }

  story
}

fn told_by(ids: [SourceId], repeated: Which?) -> Provenance {
  if repeated is some(which) { :repeats(ids[which]) } else { :firsthand }
}

test "however the claims are marked up, a copy makes up no confirmation" (steps: List<Step>) {
  before = story_after(steps)
  var story = copy before
  outcome = copy_between(edit story, 1, 2)
  expect story_file.decode(story_file.encode(story)) == story
  if outcome is not :copied(_, _, _) {
    expect story == before
    return
  }

  after = story.repeats(story.facts[1].provenances)
  for was in verdict.findings(before) {
    expect origins.independent(after, was.fact.supporters()).size <= was.origins.size
  }
}

test "a claim with no markup of its own gets just the other's origins" (steps: List<Step>) {
  var story = story_after(steps)
  story.facts[1] = Fact { id: story.facts[1].id, span: story.facts[1].span }
  _ = copy_between(edit story, 1, 2)
  found = verdict.findings(story)
  expect found[1].origins == found[0].origins and found[1].verdict == found[0].verdict
}
