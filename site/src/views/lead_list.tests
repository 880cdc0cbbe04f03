import test_tabs { css, in_row, open_tab }

with test_tabs

test "a new claim is cleared from its suggestions, but not by a report and its press release" {
  tab = open_tab("/")
  tab.click(css("#article .stop", showing: "And the whole effort"))
  tab.click("Underline as a claim")
  expect tab.texts(css(".lead .link"))
    == ["Harbor Trust press release", "Tern Courier", "County records"]
  tab.click(css(".lead:first-of-type .tone-supports"))
  tab.click(css(".lead:first-of-type .tone-supports"))
  expect tab.texts(css(".origins h3")) == ["2 sources, 1 independent origin Needs 2"]
  tab.click(
    in_row("Grant audit: The Harbor Trust has spent $1.2 million in all.", "Supports claim 8")
  )
  expect tab.is_visible("Claim 8: Cleared")
}

test "a double click doesn't link the suggestion that moves up next" {
  tab = open_tab("/")
  tab.click(css("#article .stop", showing: "And the whole effort"))
  tab.click("Underline as a claim")
  tab.double_click(css(".lead:first-of-type .tone-supports"))
  expect tab.count(css(".excerpt")) == 1
}

test "a search finds passages in every source, and opens them in place" {
  tab = open_tab("/")
  tab.type("Search the sources", "zebra")
  expect tab.count(css(".lead")) == 0
  tab.type("Search the sources", "CLOSED cann")
  expect tab.texts(css(".lead .link")) == ["Tern Courier", "Mayor Dunn", "County records"]
  tab.click(css(".lead .link", text: "Mayor Dunn"))
  expect tab.texts(css("#source .sought")) == ["A: The cannery closed in 2009."]
  tab.click("All sources")
  expect tab.value("Search the sources") == "CLOSED cann"
}
