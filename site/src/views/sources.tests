import test_tabs { css, open_tab, role }
import ../rules/words

with test_tabs

test "a pasted source clears a thin claim, until it's found to repeat the same origin" {
  tab = open_tab("/")
  tab.click("Add a source")
  tab.type("Name", "State lab")
  tab.paste("Text", "We took samples.\r\nNitrogen fell 40 percent.")
  tab.click("Save the source")
  tab.click(css("#source .stop", text: "Nitrogen fell 40 percent."))
  expect tab.is_visible("Open the claim that this bears on.")
  tab.click("Claim 3: Thinly supported")
  tab.click("Supports claim 3")
  expect tab.texts(css("#source mark.tone-supports")) == ["Nitrogen fell 40 percent."]
  expect tab.is_visible("Claim 3: Cleared")
  tab.type("How this source usually knows", "Repeats Tern Courier")
  expect tab.is_visible("Claim 3: Thinly supported")
  tab.click("All sources")
  expect tab.texts(css(".shelf li:last-child small")) == ["Interview · repeats Tern Courier"]
}

test "a contradiction unclears a claim, and a passage is only linked once" {
  tab = open_tab("/")
  tab.click("Claim 2: Cleared")
  tab.click("Read Paul Lindqvist")
  tab.click(css("#source .stop", text: "A: Not myself."))
  tab.click("Contradicts it")
  tab.click(css("#source mark.tone-contradicts"))
  tab.click("Supports claim 2")
  expect tab.is_visible("That passage is already linked to claim 2.")
  expect tab.is_visible("Claim 2: Contradicted")
}

test "a source needs a name of its own, and Escape doesn't lose a half-filled form" {
  tab = open_tab("/")
  tab.click("Add a source")
  tab.click("Save the source")
  expect tab.is_visible("Give the source a name.")
  tab.type("Name", " mayor dunn")
  tab.click("Save the source")
  expect tab.has_text(role(:alert), "already a source called Mayor Dunn")
  tab.press("escape")
  tab.click("Keep editing")
  expect tab.value("Name") == " mayor dunn"
  tab.click("Cancel")
  tab.click("Discard")
  expect tab.count(css(".shelf li")) == 8 and tab.count(css("dialog")) == 0
}

test "a source can be renamed, but keeps its excerpts and stays while it's in use" {
  tab = open_tab("/")
  tab.click("Read Tern Courier")
  tab.click("Remove the source")
  expect tab.has_text(css(".toast"), "can’t be removed")
  tab.click("Edit the source")
  text = tab.value("Text")
  tab.type("Text", "New. ")
  tab.click("Save the source")
  expect tab.has_text(role(:alert), "A claim is linked to “the cannery closed in 2010”")
  tab.paste("Text", text)
  tab.type("Name", "The Courier")
  tab.click("Save the source")
  tab.click("Save anyway")
  tab.click("Claim 1: Cleared")
  expect tab.texts(css("#source mark")) == ["the cannery closed in 2010"]
  expect tab.has_text(css(".excerpt.tone-contradicts header"), "The Courier")
}

test "a source that nothing uses can be removed" {
  tab = open_tab("/")
  tab.click("Add a source")
  tab.type("Name", "A rumor")
  tab.click("Save the source")
  tab.click("Remove the source")
  expect tab.count(css(".shelf li")) == 8
}

test "an edit that turns an excerpt's sentence around is asked about first" {
  tab = open_tab("/")
  tab.click("Read County records")
  tab.click("Edit the source")
  tab.press_in("Text", "ctrl+a")
  tab.paste("Text", tab.value("Text").replace("Cannery closed,", "Cannery closed for one day,"))
  tab.click("Save the source")
  expect tab.is_visible("This edit changes the words around 2 excerpts")
  expect tab.screen().contains("Claim 1: March 2009: Tern Cannery closed for one day, and its")
  expect tab.screen().contains("Claim 6: August 14 to 16")
  tab.click("Keep editing")
  expect tab.is_disabled("Undo") and tab.value("Text").contains("one day")
  tab.click("Save the source")
  tab.click("Save anyway")
  expect tab.has_text(css("#source"), "for one day") and tab.count(css("dialog")) == 0
}

test "the keys can pick any run of words that a drag can, from either end" {
  set_time_limit(120s)
  tab = open_tab("/")
  tab.click("Claim 7: Unconfirmed")
  tab.click("Add a source")
  tab.type("Name", "Diver")
  tab.paste("Text", "We’ll see. None\n\ncame")
  tab.click("Save the source")
  all = ["We’ll", "see", "None", "came"]
  for first in 0..all.size {
    for last in first..all.size {
      for (start, extend) in [(first, "shift+right"), (last, "shift+left")] {
        tab.press_in("Text of the source", "escape")
        for _ in 0..=start { tab.press("right") }
        for _ in first..last { tab.press(extend) }
        picked = words.keys(tab.texts(css(".pick-bar p")).join(""))
        expect picked == words.keys(all[first..=last].join(" "))
      }
    }
  }
}
