import test_tabs { css }
import ../rules/helpers { mill, mill_story, story_of }
import ./steps { article, aside, give_reason, open_story, set_all_aside, store_story, unchecked }

with test_tabs

test "a risky word isn't set aside until there's a reason" {
  tab = open_story(mill_story())
  set_all_aside(tab)
  expect tab.texts(css(".risky")) == ["40"] and tab.is_focused("Reason")
  give_reason(tab, each("", "?"))
  expect tab.is_visible("A reason needs at least one letter or digit.")
  expect aside(tab) == [] and tab.is_disabled("Undo")
  give_reason(tab, " Opinion ")
  expect unchecked(tab) == [] and tab.count(css("dialog")) == 0
  tab.reload()
  tab.click(css("#article .stop", text: "What a town."))
  expect tab.texts(css(".reasons")) == ["Set aside because: Opinion"]
}

test "separate stretches of risky words are shown apart" {
  tab = open_story(story_of("“We swam,” said Bell, 54.", [], "Yes."))
  tab.click("Next unchecked")
  tab.click("Nothing to check")
  expect tab.texts(css(".risky li")) == ["We swam", "54"]
}

test "giving up on a reason changes nothing" {
  tab = open_story(mill_story())
  set_all_aside(tab)
  tab.click("Cancel")
  expect aside(tab) == [] and tab.is_disabled("Undo")
}

test "a reason isn't given to the words of a draft that another tab has saved meanwhile" {
  tab = open_story(mill_story())
  set_all_aside(tab)
  theirs = story_of(mill.replace("40", "90"), [], "Yes.")
  store_story(tab, theirs, is_heard: each(true, false))
  give_reason(tab, "Opinion")
  expect tab.has_text(css("dialog .alert"), "changed in another tab") and aside(tab) == []
}
