import test_tabs { css, open_blank_tab, open_tab, wait }
import ../rules/helpers { finished_story, mill, mill_story, story_of }
import ./steps { article, aside, open_story, store_story, unchecked }

with test_tabs

test "a clicked sentence is underlined, saved, undone and redone" {
  tab = open_tab("/")
  tab.click(css("#article span", text: "Then came the oysters."))
  tab.click("Underline as a claim")
  expect tab.is_visible("Claim 2: Unconfirmed") and tab.count(css(".pick-bar")) == 0
  tab.press("ctrl+z")
  expect tab.is_visible("Claim 2: Cleared") and tab.is_disabled("Undo")
  tab.click("Redo")
  tab.reload()
  expect tab.texts(css(".overview h2")) == ["3 of 8 cleared"]
}

test "the keys select sentences, and pass over those that are underlined" {
  tab = open_tab("/")
  tab.press_in("Text of the article", "down")
  tab.press("down")
  expect tab.texts(css(".pick-bar p"))
    == ["and left behind a seabed that divers compared to black custard."]
  tab.press("shift+up")
  expect tab.is_visible("This runs into claim 1.")
  tab.press("escape")
  tab.press("down")
  tab.press("enter")
  tab.press("enter")
  expect tab.texts(css("#article mark.open")) == ["Ten years ago, nobody swam in Tern Harbor."]
}

test "a drag selects whole words, even after curly quotation marks" {
  tab = open_tab("/")
  tab.resize(1800, 900)
  words = css("#article span", text: "he told me.")
  width = tab.bounding_box(words).width
  tab.point_at(words, width * 0.45, 10.0)
  tab.pointer_down()
  tab.point_at(words, width * 0.82, 10.0)
  tab.pointer_up()
  wait(100ms)
  tab.click("Underline as a claim")
  expect tab.texts(css("#article mark.open")) == ["told me"]
}

test "two tabs see each other's work, and neither can undo the other's" {
  first = open_tab("/")
  second = open_tab("/")
  first.click(css("#article span", text: "Then came the oysters."))
  second.click(css("#article span", text: "The results are hard to argue with."))
  first.click("Underline as a claim")
  second.click("Underline as a claim")
  expect first.count(css(".claim-number")) == 9 and first.is_disabled("Undo")
  second.click("Undo")
  expect first.count(css(".claim-number")) == 8
}

test "a cleared underline that's stretched has to be checked again" {
  tab = open_tab("/")
  tab.click(css("#article .stop", showing: "black custard"))
  tab.press("shift+up")
  tab.click("Redraw it here")
  expect tab.is_visible("Claim 1: Reworded") and tab.count(css(".excerpt")) == 3
  expect tab.has_text(css(".claim .wording"), "nobody swam in Tern Harbor. The cannery")
}

test "the keys can underline part of a sentence" {
  tab = open_tab("/")
  tab.press_in("Text of the article", "down")
  for key in ["right", "right", "right", "right", "shift+right"] { tab.press(key) }
  expect tab.texts(css(".pick-bar p")) == ["nobody swam"]
  expect tab.texts(css("#article .picked")) == ["nobody swam"]
  tab.press("enter")
  tab.press("enter")
  expect tab.texts(css("#article mark.open")) == ["nobody swam"]
}

test "a drag can begin in a sentence where the keys have picked a word" {
  tab = open_tab("/")
  tab.resize(1800, 900)
  tab.click(css("#article span", text: "he told me."))
  tab.press("right")
  expect tab.texts(css("#article .picked")) == ["he"]
  words = css("#article .stop", showing: "told me.")
  width = tab.bounding_box(words).width
  tab.point_at(words, width * 0.45, 10.0)
  tab.pointer_down()
  for along in [0.55, 0.7, 0.82] {
    tab.point_at(words, width * along, 10.0)
    wait(100ms)
  }

  tab.pointer_up()
  wait(100ms)
  expect tab.texts(css(".pick-bar p")) == ["told me"]
}

test "the example shows all three states" {
  tab = open_tab("/")
  expect aside(tab)
    == ["Then came the oysters.", "The results are hard to argue with.", "goes further."]
  expect unchecked(tab)[0] == "Ten years ago, nobody swam in Tern Harbor."
  expect tab.count(css("#article mark")) == 7
}

test "the keys set a stretch aside with no reason if its risky words are underlined" {
  tab = open_story(mill_story())
  tab.press_in(article, "right")
  for key in ["shift+down", "shift+down", "enter", "tab"] { tab.press(key) }
  expect tab.texts(css(".pick-bar p"))
    == ["The mill closed in 2009, and it was a pity. What a town."]
  expect tab.is_focused("Nothing to check")
  tab.press("enter")
  expect aside(tab) == [", and it was a pity.", "What a town."]
  expect unchecked(tab) == ["It employed 40 people."] and tab.is_visible("Claim 1: Cleared")
  tab.press("ctrl+z")
  expect aside(tab) == []
}

test "set-aside words can be underlined, and are unchecked once that's removed" {
  tab = open_story(finished_story())
  tab.click(css("#article .stop", showing: "a pity"))
  for key in ["left", "shift+left"] { tab.press(key) }
  expect not tab.is_visible("Nothing to check") and tab.is_visible("Make unchecked")
  tab.click("Underline as a claim")
  tab.click("Remove this underline")
  expect unchecked(tab) == ["a pity."] and aside(tab) == [", and it was", "What a town."]
}

test "taking everything back leaves the claims cleared" {
  tab = open_story(finished_story())
  tab.press_in(article, "ctrl+a")
  tab.click("Make unchecked")
  expect unchecked(tab) == [", and it was a pity.", "What a town."]
  expect tab.texts(css(".overview h2")) == ["2 of 2 cleared"]
}

test "two tabs can each set words aside, and a frozen one can't touch a newer draft" {
  first = open_story(mill_story())
  second = open_tab("/")
  first.click(css("#article .stop", showing: "a pity"))
  second.click(css("#article .stop", showing: "a town"))
  first.click("Nothing to check")
  second.click("Nothing to check")
  expect unchecked(first) == ["It employed 40 people."]
  first.press_in(article, "ctrl+a")
  theirs = story_of(mill.replace("40", "no"), ["The mill closed in 2009"], "Yes.")
  store_story(first, theirs, is_heard: false)
  first.click("Nothing to check")
  expect aside(first) == [] and unchecked(first).size == 3
}

test "on a phone, the selection's × is beside its words, and covers nothing" {
  tab = open_blank_tab()
  tab.add_touch_screen()
  tab.resize(each(320, 390), 740)
  tab.visit("/")
  tab.tap(css("#article .stop", showing: "black custard"))
  (cross, words) = (tab.bounding_box("Cancel the selection"), tab.bounding_box(css(".pick-bar p")))
  expect cross.y <= words.y and cross.x >= words.x + words.width
  expect cross.y + cross.height <= tab.bounding_box("Underline as a claim").y
  tab.tap("Cancel the selection")
  expect tab.count(css(".pick-bar")) == 0
}
