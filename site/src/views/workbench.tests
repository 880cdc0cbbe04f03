import test_tabs { css, open_tab, role }

with test_tabs

test "a phone shows one pane at a time, and follows the work from one to the next" {
  tab = open_tab("/")
  tab.resize(360, 740)
  tab.tap(css("#article .stop", showing: "And the whole effort"))
  tab.tap("Underline as a claim")
  expect tab.texts(css(".claim h2")) == ["Claim 8 Unconfirmed"]
  tab.tap(role(:tab, "Sources"))
  tab.tap(css(".lead:first-of-type .tone-supports"))
  expect tab.texts(css(".claim h2")) == ["Claim 8 Thinly supported"]
  for screen in ["Origins", "Query sheet", "Markup"] {
    tab.tap(role(:tab, screen))
    expect not tab.overflows_horizontally(css("html, .screen"))
  }
}

test "a half-filled form outlasts a change of layout" {
  tab = open_tab("/")
  tab.click("Add a source")
  tab.type("Name", "Lab")
  tab.resize(800, 1200)
  expect tab.value("Name") == "Lab"
}
