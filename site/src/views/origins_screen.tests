import test_tabs { css, open_tab }
import ../rules/example
import ./steps { open_story }

with test_tabs

test "the claims whose sources collapse are shown, and each source's share is counted" {
  tab = open_tab("/")
  tab.click("Origins")
  expect tab.texts(css(".gallery .link")) == ["Claim 3", "Claim 7"]
  expect tab.texts(css(".gallery .badge")) == ["Thinly supported", "Unconfirmed"]
  expect tab.texts(css(".gallery strong"))[0] == "4 sources, 1 independent origin"
  expect tab.texts(css("tbody tr")) == [
    "Harbor Trust press release 2 2 1 0",
    "Ines Okafor 2 2 2 0",
    "County records 2 2 0 1",
    "Coast Radio 3 1 0 0",
    "Mayor Dunn 2 1 0 0",
    "Paul Lindqvist 1 1 1 0",
    "Tern Courier 1 0 0 1",
    "Harbor Watch blog 1 0 0 0",
  ]
  tab.click(css(".member", text: "Mayor Dunn"))
  expect tab.has_text(css("#source"), "I worked the last shift myself.")
}

test "no heading of the table is cut short, whichever it's sorted by" {
  var story = example.harbor_story()
  story.sources[0].name = "The Harbor Trust’s press release on its oyster reefs, ".repeat(3)
  tab = open_story(story)
  tab.click("Origins")
  for width in [1400, 800] {
    tab.resize(width, 900)
    for heading in ["Claims supported", "Only origin of", "Contradicts", "Origin of"] {
      tab.click(heading)
      expect not tab.overflows_horizontally(css("th button, th button *, html, .screen"))
    }
  }
}
