import ./helpers { caption_story }
import ./story_file
import ./verdict { Verdict }

// Claims go by their numbers here.
fn copy_between(edit story: Story, from: Int, to: Int) -> Outcome {
  (giver, taker) = (story.facts[from - 1].id, story.facts[to - 1].id)
  copy_excerpts(edit story, giver, taker)
}

fn verdict_of(story: Story, number: Int) -> Verdict { verdict.findings(story)[number - 1].verdict }

fn link_by_hand(edit story: Story, number: Int, link: Link) {
  id = story.facts[number - 1].id
  _ = markup.link(edit story, id, link.source, link.span, link.stance) else panic("it's new")
}

test "the copies have ids of their own, and bring their stances and answers" {
  var story = caption_story()
  expect copy_between(edit story, 1, 8) == :copied(3, 0)
  expect story.facts[7].links.map(it => Link { ..it, id: LinkId(0) })
    == story.facts[0].links.map(it => Link { ..it, id: LinkId(0) })
  expect verdict_of(story, 8) == :cleared
  expect story_file.decode(story_file.encode(story)) == story
}

test "an excerpt that the claim already has keeps its own stance and answer" {
  var story = caption_story()
  link_by_hand(edit story, 8, Link { ..story.facts[0].links[0], stance: :contradicts })
  link_by_hand(edit story, 8, copy story.facts[0].links[2])
  own = copy story.facts[7].links
  expect copy_between(edit story, 1, 8) == :copied(1, 1)
  expect story.facts[7].links[..2] == own and verdict_of(story, 8) == :contradicted
  before = copy story
  expect copy_between(edit story, 1, 8) == :nothing_new(1) and story == before
}

test "the claim keeps its own note, choice, One is enough and mark as reworded" {
  var story = caption_story()
  marked = each(0, 7)
  story.facts[marked] = Fact {
    ..story.facts[marked],
    note: "Caption",
    scope: :quoted_words,
    is_one_origin_enough: true,
    earlier_wording: "It shut.",
  }

  was = copy story.facts[7]
  expect copy_between(edit story, 1, 8) == :copied(3, 0)
  expect Fact { ..story.facts[7], links: [] } == was
  expect verdict_of(story, 8) == (if marked == 7 { :reworded } else { :cleared })
}

test "nothing changes if either claim is gone, or the other has nothing to give" {
  var story = caption_story()
  (before, first) = (copy story, story.facts[0].id)
  expect copy_excerpts(edit story, first, FactId(999)) == :gone
  expect copy_excerpts(edit story, FactId(999), first) == :gone
  expect copy_between(edit story, each(1, 9), 1) == :nothing_new(0) and story == before
}
