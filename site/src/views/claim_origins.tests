import test_tabs { css, in_row, open_tab }
import ../rules/helpers { two_source_story }
import ./steps { open_story }

with test_tabs

test "four confirmations are drawn running into one origin" {
  tab = open_tab("/")
  tab.click("Claim 3: Thinly supported")
  expect tab.texts(css(".origins h3")) == ["4 sources, 1 independent origin Needs 2"]
  expect tab.texts(css(".origin .member")) == ["Harbor Trust press release"]
  expect tab.texts(css(".family > ul > li > .member")) == ["Tern Courier", "Coast Radio"]
  expect tab.texts(css(".family > ul > li:first-child li .member")) == ["Mayor Dunn"]
  expect tab.value("How Mayor Dunn knows this") == "2"  // That's the Courier's id.
  tab.type("How Tern Courier knows this", "Knows firsthand")
  expect tab.texts(css(".origin .member")) == ["Tern Courier", "Harbor Trust press release"]
  expect tab.is_visible("Claim 3: Cleared")
  tab.click("Undo")
  tab.click(in_row("Nitrogen in the harbor is down 40 percent", "Unlink"))
  expect tab.texts(css(".uncited")) == ["Tern Courier"]
  expect tab.texts(css(".origins h3")) == ["3 sources, 1 independent origin Needs 2"]
}

test "a circle can't be cleared, even if one origin is enough" {
  tab = open_tab("/")
  tab.click("Claim 7: Unconfirmed")
  expect tab.texts(css(".circle .member")) == ["Coast Radio", "Harbor Watch blog"]
  tab.click(css(".origins input"))
  expect tab.is_checked(css(".origins input"))
  expect tab.texts(css(".origins h3")) == ["2 sources, 0 independent origins Needs 1"]
  expect tab.is_visible("Claim 7: Unconfirmed")
  tab.click(css(".origins summary"))
  tab.click("Forget")
  expect tab.is_visible("Claim 7: Cleared")
}

test "what's recorded for one claim reaches the others once it's made usual" {
  tab = open_tab("/")
  tab.click("Claim 2: Cleared")
  expect tab.texts(css(".origins h3")) == ["3 sources, 3 independent origins Needs 2"]
  expect not tab.is_checked(css(".origins input"))
  tab.click("Next claim")
  tab.click(css(".origins summary"))
  tab.click(in_row("Coast Radio repeats Harbor Trust press release.", "Make it usual"))
  expect tab.texts(css(".override span")) == ["Mayor Dunn repeats Tern Courier."]
  tab.click("Previous claim")
  expect tab.texts(css(".origins h3")) == ["3 sources, 2 independent origins Needs 2"]
}

test "sources that share their wording are questioned, until one is said to repeat the other" {
  tab = open_tab("/")
  tab.click("Claim 2: Cleared")
  expect tab.has_text(css(".echo p"), "Harbor Trust press release and Coast Radio share 13 words")
  tab.click("Coast Radio repeats Harbor Trust press release")
  expect tab.texts(css(".origin .member")) == ["Harbor Trust press release", "County records"]
  expect tab.count(css(".echo")) == 0
}

const closure = "The plant closed in 2009."
const report = "The county will not reopen the inquiry. {closure} Forty people lost their jobs."

test "one report under two names is questioned, however little of it is linked" {
  tab = open_story(two_source_story(report, closure, report, closure))
  tab.click("Claim 1: Cleared")
  expect tab.texts(css(".echo p"))
    == ["Courier and Gazette share 17 words in a row. Is one repeating the other?"]
  tab.click("Gazette repeats Courier")
  expect tab.is_visible("Claim 1: Thinly supported") and tab.count(css(".echo")) == 0
}

test "two interviews aren't questioned for beginning with the same question" {
  asked = "Q: What do you remember about the last days of the cannery?"
  (first, second) = ("{asked}\nA: Not much. {closure}", "{asked}\nA: Plenty. It shut in 2009.")
  tab = open_story(two_source_story(first, closure, second, "It shut in 2009."))
  tab.click("Claim 1: Cleared")
  expect tab.texts(css(".origins h3")) == ["2 sources, 2 independent origins Needs 2"]
  expect tab.count(css(".echo")) == 0
}
