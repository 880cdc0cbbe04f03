import test_tabs { BrowserTab, css, in_row, open_tab }
import ../rules/example
import ./steps { open_story }

with test_tabs

test "a contradiction holds a claim back until its answer is recorded" {
  tab = open_tab("/")
  tab.click("Claim 1: Cleared")
  tab.click("Reopen")
  expect tab.texts(css(".claim h2")) == ["Claim 1 Contradicted"]
  tab.type("Answer", "  ")
  expect tab.is_disabled("Record the answer")
  tab.type("Answer", "A misprint.")
  tab.click("Claim 6: Contradicted")
  expect tab.value("Answer") == ""
  tab.click("Claim 1: Contradicted")
  tab.click("Record the answer")
  expect tab.texts(css(".answer")) == ["Answered: A misprint. Reopen"]
  expect tab.texts(css(".claim h2")) == ["Claim 1 Cleared"]
}

test "an excerpt can be read in its source, turned around and unlinked" {
  tab = open_tab("/")
  tab.click("Claim 1: Cleared")
  expect tab.texts(css(".excerpt.tone-contradicts blockquote")) == ["the cannery closed in 2010"]
  tab.click(css(".excerpt button", text: "County records"))
  expect tab.texts(css("#source mark")) == ["March 2009: Tern Cannery closed"]
  tab.click(in_row("March 2009: Tern Cannery closed", "Change to a contradiction"))
  expect tab.is_visible("Claim 1: Contradicted")
  tab.click(in_row("March 2009: Tern Cannery closed", "Unlink"))
  expect tab.is_visible("Claim 1: Thinly supported")
}

test "a note is one step for Undo, and comes back with its claim" {
  tab = open_tab("/")
  tab.click("Claim 1: Cleared")
  expect tab.is_disabled("Previous claim")
  tab.click("Next claim")
  tab.type("Your note to the writer", "Or 4.1?")
  tab.click("Remove this underline")
  expect tab.texts(css(".overview h2")) == ["2 of 6 cleared"]
  tab.click("Undo")
  expect tab.texts(css(".claim h2")) == ["Claim 2 Cleared"]
  expect tab.value("Your note to the writer") == "Or 4.1?"
  tab.click("Undo")
  expect tab.value("Your note to the writer") == "" and tab.is_disabled("Undo")
}

test "a double click unlinks only one excerpt" {
  tab = open_tab("/")
  tab.click("Claim 1: Cleared")
  tab.click(in_row("March 2009: Tern Cannery closed", "Change to a contradiction"))
  tab.double_click(in_row("March 2009: Tern Cannery closed", "Unlink"))
  expect tab.texts(css(".excerpt.tone-contradicts blockquote")) == ["the cannery closed in 2010"]
}

fn contradict(tab: BrowserTab, claim_label: Str, sentence: Str) {
  tab.click(claim_label)
  tab.click(css("#source .stop", text: sentence))
  tab.click("Contradicts it")
}

test "an answer that was begun for an undone contradiction isn't offered for the next" {
  tab = open_tab("/")
  tab.click("Read Paul Lindqvist")
  contradict(tab, "Claim 2: Cleared", "A: Not myself.")
  tab.type("Answer", "He wasn’t asked about oysters.")
  tab.click("Undo")
  contradict(tab, "Claim 4: Cleared", "A: Most days, yes.")
  expect tab.value("Answer") == ""
}

test "a half-written answer comes back just for the same claim and the same excerpt" {
  label = each("Claim 2: Cleared", "Claim 4: Cleared")
  sentence = each("A: Not myself.", "A: Most days, yes.")
  tab = open_tab("/")
  tab.click("Read Paul Lindqvist")
  contradict(tab, "Claim 2: Cleared", "A: Not myself.")
  tab.type("Answer", "Begun")
  tab.click("Undo")
  contradict(tab, label, sentence)
  is_same = label == "Claim 2: Cleared" and sentence == "A: Not myself."
  expect tab.value("Answer") == (if is_same { "Begun" } else { "" })
}

const too_little = "An answer needs at least one letter or digit."

test "an answer with no letter or digit can't be recorded, and the page says why" {
  tab = open_tab("/")
  tab.click("Claim 6: Contradicted")
  expect not tab.is_visible(too_little)
  for answer in ["?", "…", "\u{200b}", " "] {
    tab.type("Answer", answer)
    expect tab.is_visible(too_little) and tab.is_disabled("Record the answer")
  }

  tab.type("Answer", "否")
  expect not tab.is_visible(too_little)
  tab.click("Record the answer")
  expect tab.is_visible("Claim 6: Thinly supported")
}

test "a saved answer with no letter or digit is still shown, but counts as none" {
  var story = example.harbor_story()
  story.facts[0].links[2].answer = "?"
  tab = open_story(story)
  tab.click("Claim 1: Contradicted")
  expect tab.texts(css(".answer")) == ["Saved earlier: “?”"] and tab.is_visible(too_little)
  tab.click("Query sheet")
  expect tab.texts(css(".tone-contradicted li"))[0].ends_with("or should the wording change?")
}
