import test_tabs { css, open_tab }
import ../rules/helpers { story_of }
import ../rules/story_file

with test_tabs

test "a changed word is shown over the one that was said" {
  tab = open_tab("/")
  tab.click("Claim 5: Quotation differs")
  expect tab.is_visible("The quotation doesn’t match")
  expect tab.texts(css(".word-different")) == ["completely generally"]
  expect tab.count(css(".word-same")) == 6
}

test "a quotation with an ellipsis passes, for as long as its excerpt is linked" {
  tab = open_tab("/")
  tab.click("Claim 4: Cleared")
  expect tab.is_visible("The quotation matches")
  expect tab.texts(css(".word-cut")) == ["… right down there"]
  tab.click("Unlink")
  expect tab.is_visible("The quotation has no source yet") and tab.count(css(".word-same")) == 0
}

// This is written out, so that it stays as a checker's browser has it.
fn saved_story(excerpt: Str) -> Text {
  [
    `{"title":"Rain","text":"“If it rains,” she said, “I will go.”","sources":[{"id":2,`,
    `"name":"Ann","kind":"interview","text":"EXCERPT","provenance":"firsthand"}],"facts":[{"id":1,`,
    `"span":{"start":0,"end":45},"links":[{"id":3,"source":2,"span":{"start":0,"end":SIZE},`,
    `"stance":"supports","answer":""}],"provenances":[],"is_one_origin_enough":true,"note":""}],`,
    `"next_id":4}`,
  ].join("")
    .replace("EXCERPT", excerpt)
    .replace("SIZE", "{excerpt.size}")
}

test "an interrupted quotation in a saved story is compared and remarked on once" {
  tab = open_tab("/")
  tab.store(:unsent, "story", saved_story("I will go, but not if it rains."))
  tab.click("Claim 1: Quotation differs")
  expect tab.texts(css(".quote-check h3")) == ["The quotation doesn’t match"]
  tab.store(:unsent, "story", saved_story("If it rains I will go."))
  tab.click("Claim 1: Cleared")
  expect tab.texts(css(".quote-check h3")) == ["The quotation matches"]
  expect tab.count(css(".word-same")) == 6
  tab.click("Query sheet")
  expect tab.texts(css(".query li"))
    == ["The quotation matches Ann, word for word.", "It comes firsthand from Ann."]
}

test "the panel shows all of a quotation that's only partly underlined" {
  article = "“I signed it. I regret it,” he said."
  story = story_of(article, ["I signed it."], "I signed it. They say I regret it.")
  tab = open_tab("/")
  tab.store(:unsent, "story", story_file.encode(story))
  tab.click("Claim 1: Quotation differs")
  expect tab.texts(css(".quote-check li span:first-child")).join(" ") == "I signed it — I regret it"
  expect tab.texts(css(".word-different")) == ["— They say"]
}
