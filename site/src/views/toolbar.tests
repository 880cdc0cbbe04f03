import test_tabs { css, open_tab, role }
import ./steps { open_saved_file }

with test_tabs

test "an article of one's own is checked from an empty desk" {
  tab = open_tab("/")
  tab.click("Read Tern Courier")
  tab.click("New article")
  tab.click("Start checking")
  expect tab.is_visible("Paste in the article’s text.")
  tab.paste("Text", "“We won,” said Ames.")
  tab.click("Start checking")
  expect tab.is_visible("Untitled") and tab.is_visible("Nothing is underlined yet")
  tab.click("Query sheet")
  expect tab.is_visible("No claims have been underlined yet.")
  tab.click(role(:tab, "Markup"))
  tab.click(css("#article .stop"))
  tab.click("Underline as a claim")
  tab.click("Add a source")
  tab.type("Name", "Ames")
  tab.paste("Text", "In the end we won.")
  tab.click("Save the source")
  tab.click(css("#source .stop"))
  tab.click("Supports claim 1")
  expect tab.is_visible("Claim 1: Thinly supported") and tab.is_visible("The quotation matches")
  tab.click(css(".origins input"))
  tab.click("Query sheet")
  expect tab.is_visible("1 claim underlined: 0 still open, 1 cleared.")
}

test "work is only replaced after a yes, and a saved file brings it back" {
  tab = open_tab("/")
  tab.click("Claim 1: Cleared")
  tab.click("Reopen")
  tab.click("Save to a file")
  tab.click("Load the example")
  tab.click("Keep it")
  expect tab.is_visible("Claim 1: Contradicted")
  tab.click("Load the example")
  tab.click("Replace it")
  expect tab.is_visible("Claim 1: Cleared")
  expect tab.downloads()[0].name == "the-oysters-that-cleaned-a-harbor-markup.json"
  open_saved_file(tab)
  expect tab.is_visible("Claim 1: Contradicted")
}

test "a file of another kind changes nothing" {
  tab = open_tab("/")
  tab.add_file("list.json", "application/json", "[1]".bytes)
  tab.type(css("input[type=file]"), "list.json")
  expect tab.has_text(css(".toast"), "wasn’t saved by this page") and tab.is_disabled("Undo")
}

test "the page says so if what it saved can't be read" {
  tab = open_tab("/")
  tab.store(:unsent, "story", "damaged")
  tab.reload()
  expect tab.has_text(css(".alert"), "couldn’t be read")
}
