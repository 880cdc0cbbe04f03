import test_tabs { css, open_tab, role }
import ../rules/helpers { finished_story, mill, mill_story, put_aside, story_of }
import ./steps {
  article, give_reason, open_saved_file, open_story, passages, paste_draft, selected, status,
}

with test_tabs

test "the passages are listed with the risky first, and gone through in the article's order" {
  tab = open_story(mill_story())
  expect status(tab) == "Not fully checked: 0 open claims, 3 unchecked passages"
  expect passages(tab) == ["It employed 40 people", "and it was a pity", "What a town"]
  tab.click("What a town")
  expect selected(tab) == "What a town" and tab.texts(css("#article .picked")) == ["What a town"]
  for next in ["It employed 40 people", "and it was a pity", "What a town"] {
    tab.click("Next unchecked")
    expect selected(tab) == next
  }

  tab.click("Cancel the selection")
  tab.click("What a town")
  expect selected(tab) == "What a town"
}

test "the keys alone can go through the passages, from where the last one was" {
  tab = open_story(mill_story())
  tab.press_in("What a town", "enter")
  expect tab.is_focused(article)
  for key in ["enter", "tab", "enter"] { tab.press(key) }
  expect tab.is_focused("Next unchecked") and passages(tab).size == 2
  for key in ["enter", "tab", "enter", "tab", "enter"] { tab.press(key) }
  tab.type("Reason", "A guess")
  tab.press("enter")
  expect tab.is_focused("Next unchecked") and passages(tab) == ["and it was a pity"]
  for key in ["enter", "tab", "enter", "tab", "enter"] { tab.press(key) }
  expect status(tab) == "Fully checked" and tab.is_disabled("Next unchecked")
  expect tab.is_focused(article)
}

test "on a phone, a passage that's chosen is brought into view, ready to set aside" {
  story = story_of("{"It rained all day.\n\n".repeat(40)}It cost $2.\n\nThe end.", [], "Yes.")
  tab = open_story(story)
  tab.resize(360, 740)
  tab.tap(role(:tab, "Claims"))
  tab.tap(css(".passages .tone-thin"))
  picked = tab.bounding_box(css("#article .picked"))
  expect selected(tab) == "It cost $2" and 0.0 < picked.y < tab.bounding_box(css(".pick-bar")).y
  expect not tab.overflows_horizontally(css("html, .screen, .pane-bar"))
  tab.tap("Nothing to check")
  give_reason(tab, "A joke")
  tab.tap(role(:tab, "Claims"))
  tab.tap(role(:tab, "Article"))
  expect selected(tab) == ""
  tab.tap("Next unchecked")
  expect selected(tab) == "The end"
}

test "a story that's been finished is fully checked, after a reload and from a file too" {
  var story = mill_story()
  put_aside(edit story, "The mill closed in 2009, and it was a pity. What a town.")
  tab = open_story(story)
  tab.click("Next unchecked")
  tab.click("Underline as a claim")
  tab.click("All claims")
  expect status(tab) == "Not fully checked: 1 open claim, 0 unchecked passages"
  tab.click("Claim 2: Unconfirmed")
  tab.click("Read Ann")
  tab.click(css("#source .stop"))
  tab.click("Supports claim 2")
  tab.click(css(".origins input"))
  tab.reload()
  expect status(tab) == "Fully checked" and passages(tab) == []
  tab.click("Save to a file")
  tab.click("Load the example")
  tab.click("Replace it")
  expect status(tab) == "Not fully checked: 4 open claims, 7 unchecked passages"
  open_saved_file(tab)
  expect status(tab) == "Fully checked"
}

test "a draft's new words are unchecked, and Undo makes it fully checked again" {
  tab = open_story(finished_story())
  drafts: List<(Text, Text)> = [
    ("{mill} Nobody was paid.", "0 open claims, 1 unchecked passage"),
    (mill.replace("a town", "a poor town"), "0 open claims, 1 unchecked passage"),
    ("{mill} What a town.", "0 open claims, 2 unchecked passages"),
    (mill.replace("2009", "2010"), "1 open claim, 1 unchecked passage"),
  ]
  for (text, left) in drafts {
    paste_draft(tab, text)
    expect status(tab) == "Not fully checked: {left}"
    tab.click("Undo")
    expect status(tab) == "Fully checked"
  }

  paste_draft(tab, "What\na town. {mill.replace(" What a town.", "")}")
  expect status(tab) == "Fully checked" and tab.texts(css("#article p"))[0] == "What"
}

test "a passage shows both marks of its quotation, when it's chosen and on the sheet too" {
  passage = "“We swam,” said Bell, 54"
  tab = open_story(story_of("{passage}.", [], "Yes."))
  expect passages(tab) == [passage]
  tab.click("Next unchecked")
  expect selected(tab) == passage
  tab.click("Query sheet")
  expect tab.texts(css(".remainder li")) == [passage]
}

test "the status never breaks its line between a count and its words" {
  tab = open_tab("/")
  tab.resize(360, 740)
  tab.tap(role(:tab, "Claims"))
  for width in [1400, 430, 390, 360, 320] {
    tab.resize(width, 740)
    first = tab.bounding_box(css(".phrase", text: "Not fully checked:"))
    for count in ["4 open claims,", "7 unchecked passages"] {
      box = tab.bounding_box(css(".phrase", text: count))
      expect box.height == first.height and box.x + box.width <= F64(width)
    }
  }
}
