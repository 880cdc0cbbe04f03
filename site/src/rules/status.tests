import ./helpers { finished_story, mill, mill_story, place_of, put_aside, verdict_of }
import ./markup

test "the article is fully checked only when no claim is open and no word is unchecked" {
  expect of_story(mill_story()).label() == "Not fully checked: 0 open claims, 3 unchecked passages"
  var story = finished_story()
  expect of_story(story).label() == "Fully checked"
  story.facts[1].is_one_origin_enough = false
  expect of_story(story).label() == "Not fully checked: 1 open claim, 0 unchecked passages"
}

test "setting everything aside doesn't hide a contradiction" {
  var story = mill_story()
  source = markup.add_source(edit story, "Bo", :notes, "It never shut.")
  _ = markup.link(edit story, story.facts[0].id, source, place_of("It", "It"), :contradicts)
  put_aside(edit story, mill, reason: "Opinion")
  expect verdict_of(story) == :contradicted
  expect of_story(story).label() == "Not fully checked: 1 open claim, 0 unchecked passages"
}
