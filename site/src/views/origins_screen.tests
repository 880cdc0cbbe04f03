import test_tabs { css, open_tab }

with test_tabs

test "the claims whose sources collapse are shown, and each source's share is counted" {
  tab = open_tab("/")
  tab.click("Origins")
  expect tab.texts(css(".gallery .link")) == ["Claim 3", "Claim 7"]
  expect tab.texts(css(".gallery .badge")) == ["Thinly supported", "Unconfirmed"]
  expect tab.texts(css(".gallery strong"))[0] == "4 sources, 1 independent origin"
  expect tab.texts(css("tbody tr")) == [
    "Harbor Trust press release 2 2 1 0",
    "Ines Okafor 2 2 2 0",
    "County records 2 2 0 1",
    "Coast Radio 3 1 0 0",
    "Mayor Dunn 2 1 0 0",
    "Paul Lindqvist 1 1 1 0",
    "Tern Courier 1 0 0 1",
    "Harbor Watch blog 1 0 0 0",
  ]
  tab.click(css(".member", text: "Mayor Dunn"))
  expect tab.has_text(css("#source"), "I worked the last shift myself.")
}
