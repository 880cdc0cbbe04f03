import test_tabs { css, in_row, open_tab }

with test_tabs

test "four confirmations are drawn running into one origin" {
  tab = open_tab("/")
  tab.click("Claim 3: Thinly supported")
  expect tab.texts(css(".origins h3")) == ["4 sources, 1 independent origin Needs 2"]
  expect tab.texts(css(".origin .member")) == ["Harbor Trust press release"]
  expect tab.texts(css(".family > ul > li > .member")) == ["Tern Courier", "Coast Radio"]
  expect tab.texts(css(".family > ul > li:first-child li .member")) == ["Mayor Dunn"]
  expect tab.value("How Mayor Dunn knows this") == "2"  // That's the Courier's id.
  tab.type("How Tern Courier knows this", "Knows firsthand")
  expect tab.texts(css(".origin .member")) == ["Tern Courier", "Harbor Trust press release"]
  expect tab.is_visible("Claim 3: Cleared")
  tab.click("Undo")
  tab.click(in_row("Nitrogen in the harbor is down 40 percent", "Unlink"))
  expect tab.texts(css(".uncited")) == ["Tern Courier"]
  expect tab.texts(css(".origins h3")) == ["3 sources, 1 independent origin Needs 2"]
}

test "a circle can't be cleared, even if one origin is enough" {
  tab = open_tab("/")
  tab.click("Claim 7: Unconfirmed")
  expect tab.texts(css(".circle .member")) == ["Coast Radio", "Harbor Watch blog"]
  tab.click(css(".origins input"))
  expect tab.is_checked(css(".origins input"))
  expect tab.texts(css(".origins h3")) == ["2 sources, 0 independent origins Needs 1"]
  expect tab.is_visible("Claim 7: Unconfirmed")
  tab.click(css(".origins summary"))
  tab.click("Forget")
  expect tab.is_visible("Claim 7: Cleared")
}

test "what's recorded for one claim reaches the others once it's made usual" {
  tab = open_tab("/")
  tab.click("Claim 2: Cleared")
  expect tab.texts(css(".origins h3")) == ["3 sources, 3 independent origins Needs 2"]
  expect not tab.is_checked(css(".origins input"))
  tab.click("Next claim")
  tab.click(css(".origins summary"))
  tab.click(in_row("Coast Radio repeats Harbor Trust press release.", "Make it usual"))
  expect tab.texts(css(".override span")) == ["Mayor Dunn repeats Tern Courier."]
  tab.click("Previous claim")
  expect tab.texts(css(".origins h3")) == ["3 sources, 2 independent origins Needs 2"]
}

test "sources that share their wording are questioned, until one is said to repeat the other" {
  tab = open_tab("/")
  tab.click("Claim 2: Cleared")
  expect tab.has_text(css(".echo p"), "Harbor Trust press release and Coast Radio share 13 words")
  tab.click("Coast Radio repeats Harbor Trust press release")
  expect tab.texts(css(".origin .member")) == ["Harbor Trust press release", "County records"]
  expect tab.count(css(".echo")) == 0
}
