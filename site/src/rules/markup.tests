import ./helpers { disputed, disputed_story, place_of }

const first = Span { start: 0, end: 3 }
const second = Span { start: 4, end: 7 }

test "underlines are kept in the article's order, and can't overlap" {
  var story = Story("", "one two")
  expect underline(edit story, second) is not none and underline(edit story, first) is not none
  expect underline(edit story, Span { start: 2, end: 4 }) is none
  expect underline(edit story, Span { start: 7, end: 9 }) is none
  expect story.facts.map(fact => fact.span) == [first, second]
}

test "an excerpt is linked once, and loses its answer when its stance changes" {
  var story = Story("", "one two")
  fact = underline(edit story, first) else panic("it fits")
  source = add_source(edit story, "Log", :document, "not one")
  id = link(edit story, fact, source, first, :contradicts) else panic("it fits")
  expect link(edit story, fact, source, first, :supports) is none
  answer(edit story, id, "It was corrected.")
  expect not story.facts[0].links[0].is_unanswered()
  set_stance(edit story, id, :supports)
  set_stance(edit story, id, :contradicts)
  expect story.facts[0].links[0].is_unanswered()
}

test "a source can't be removed while it's cited or repeated" {
  var story = Story("", "one two")
  fact = underline(edit story, first) else panic("it fits")
  log = add_source(edit story, "Log", :document, "one")
  blog = add_source(edit story, "Blog", :news, "")
  id = link(edit story, fact, log, first, :supports) else panic("it fits")
  expect not remove_source(edit story, log)
  unlink(edit story, id)
  set_provenance(edit story, blog, :repeats(log))
  expect not remove_source(edit story, log)
  set_provenance(edit story, blog, :firsthand)
  override_provenance(edit story, fact, blog, :repeats(log))
  expect not remove_source(edit story, log)
  expect remove_source(edit story, blog) and remove_source(edit story, log)
}

test "a claim can override who repeats whom, but nobody repeats themselves" {
  var story = Story("", "one two")
  fact = underline(edit story, first) else panic("it fits")
  log = add_source(edit story, "Log", :document, "")
  blog = add_source(edit story, "Blog", :news, "")
  set_provenance(edit story, log, :repeats(log))
  set_provenance(edit story, blog, :repeats(log))
  expect story.repeats(Map()).keys() == [blog]
  override_provenance(edit story, fact, blog, :firsthand)
  expect story.repeats(story.facts[0].provenances).is_empty()
  override_provenance(edit story, fact, blog, :repeats(log))
  expect story.facts[0].provenances.is_empty()
}

test "an underline can be redrawn, but not over another, or away from its own words" {
  var story = disputed_story()
  id = story.facts[0].id
  redraw(edit story, id, place_of("resigned. Every", story.text))
  expect story == disputed_story()
  redraw(edit story, id, place_of("three trustees", story.text))
  redraw(edit story, id, place_of("resigned", story.text))
  expect story.facts[0].span.of_text(story.text) == "three trustees"
  expect story.facts[0].earlier_wording == disputed[0]
}
