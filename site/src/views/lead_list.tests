import test_tabs { BrowserTab, css, in_row, open_tab }
import ../rules/helpers { story_claiming, story_of }
import ../rules/markup
import ./steps { open_story }

with test_tabs

test "a new claim is cleared from its suggestions, but not by a report and its press release" {
  tab = open_tab("/")
  tab.click(css("#article .stop", showing: "And the whole effort"))
  tab.click("Underline as a claim")
  expect tab.texts(css(".lead .link"))
    == ["Harbor Trust press release", "Tern Courier", "County records"]
  tab.click(css(".lead:first-of-type .tone-supports"))
  tab.click(css(".lead:first-of-type .tone-supports"))
  expect tab.texts(css(".origins h3")) == ["2 sources, 1 independent origin Needs 2"]
  tab.click(
    in_row("Grant audit: The Harbor Trust has spent $1.2 million in all.", "Supports claim 8")
  )
  expect tab.is_visible("Claim 8: Cleared")
}

test "a double click doesn't link the suggestion that moves up next" {
  tab = open_tab("/")
  tab.click(css("#article .stop", showing: "And the whole effort"))
  tab.click("Underline as a claim")
  tab.double_click(css(".lead:first-of-type .tone-supports"))
  expect tab.count(css(".excerpt")) == 1
}

test "a search finds passages in every source, and opens them in place" {
  tab = open_tab("/")
  tab.type("Search the sources", "zebra")
  expect tab.count(css(".lead")) == 0
  tab.type("Search the sources", "CLOSED cann")
  expect tab.texts(css(".lead .link")) == ["Tern Courier", "Mayor Dunn", "County records"]
  tab.click(css(".lead .link", text: "Mayor Dunn"))
  expect tab.texts(css("#source .sought")) == ["A: The cannery closed in 2009."]
  tab.click("All sources")
  expect tab.value("Search the sources") == "CLOSED cann"
}

// The claim about the beach is open, and nothing of the source is linked to it yet.
fn open_with(source: Str) -> BrowserTab {
  var story = story_of("The beach was never closed.", ["The beach was never closed."], "Never.")
  _ = markup.add_source(edit story, "Records", :document, source)
  tab = open_story(story)
  tab.click("Claim 1: Cleared")
  tab
}

fn results(tab: BrowserTab, typed: Str) -> List<Text> {
  tab.type("Search the sources", typed)
  tab.texts(css(".lead blockquote"))
}

test "a sentence on two lines is suggested, found and linked whole" {
  tab = open_with("The town beach was\nclosed for three days in August.")
  whole = "The town beach was closed for three days in August."
  expect tab.texts(css(".lead blockquote")) == [whole]
  for typed in ["beach was closed", "beach closed", "beach"] {
    expect results(tab, typed) == [whole]
  }

  tab.click("Contradicts it")
  expect tab.texts(css(".excerpt.tone-contradicts blockquote")) == [whole]
  tab.click(css(".lead .link"))
  expect tab.texts(css("#source mark"))
    == ["The town beach was", "closed for three days in August."]
}

test "a search finds the year of a date, but doesn't cross a blank line or offer a whole table" {
  lots = List.filled_by(300, i => "Lot {i + 1} open").join("\n")
  tab = open_with("The town beach was\n\nclosed. The permit ended on 3/4/2009.\n\n{lots}")
  expect results(tab, "beach closed") == []
  expect results(tab, "Lot 217") == ["Lot 217 open"]
  expect results(tab, "2009") == ["The permit ended on 3/4/2009."]
}

// The claim about the mill is open, with no excerpts, and this is the only source.
fn open_with_only(source: Str) -> BrowserTab {
  var story = story_claiming("The mill closed in 2009.")
  _ = markup.add_source(edit story, "Records", :document, source)
  tab = open_story(story)
  tab.click("Claim 1: Unconfirmed")
  tab
}

test "a search lists its first 30 passages, and says how many there are" {
  lots = List.filled_by(40, i => "Lot {i + 1} is open.")
  tab = open_with_only(lots.join(" "))
  expect results(tab, "open") == lots[..30]
  expect tab.texts(css(".shelf h3")) == ["The first 30 of 40 passages"]
}

test "just the three likeliest passages are suggested, with the likeliest first" {
  tab = open_with_only(
    "The mill closed. It closed in 2009. The old mill closed in 2009. The mill rusted. By 2009 the mill was idle."
  )
  expect tab.texts(css(".shelf h3")) == ["Worth a look for this claim"]
  expect tab.texts(css(".lead blockquote"))
    == ["The old mill closed in 2009.", "It closed in 2009.", "The mill closed."]
}
