import test_tabs { BrowserTab, css, open_tab }
import ../rules/helpers { story_of }
import ./steps { edit_article, open_saved_file, open_story }

with test_tabs

test "a changed word is shown over the one that was said" {
  tab = open_tab("/")
  tab.click("Claim 5: Quotation differs")
  expect tab.is_visible("The quotation doesn’t match")
  expect tab.texts(css(".word-different")) == ["completely generally"]
  expect tab.count(css(".word-same")) == 6
}

test "a quotation with an ellipsis passes, for as long as its excerpt is linked" {
  tab = open_tab("/")
  tab.click("Claim 4: Cleared")
  expect tab.is_visible("The quotation matches")
  expect tab.texts(css(".word-cut")) == ["… right down there"]
  tab.click("Unlink")
  expect tab.is_visible("The quotation has no source yet") and tab.count(css(".word-same")) == 0
}

test "a comparison says whose words are below, and only warns of a cut if there is one" {
  tab = open_tab("/")
  tab.click("Claim 4: Cleared")
  expect tab.texts(css(".quote-check small")) == [
    "The article is above, and Ines Okafor below. Make sure that the cut leaves the meaning as it was.",
  ]
  tab.click("Claim 5: Quotation differs")
  expect tab.texts(css(".quote-check small")) == ["The article is above, and Paul Lindqvist below."]
}

// This is written out, so that it stays as a checker's browser has it.
fn saved_story(excerpt: Str) -> Text {
  [
    `{"title":"Rain","text":"“If it rains,” she said, “I will go.”","sources":[{"id":2,`,
    `"name":"Ann","kind":"interview","text":"EXCERPT","provenance":"firsthand"}],"facts":[{"id":1,`,
    `"span":{"start":0,"end":45},"links":[{"id":3,"source":2,"span":{"start":0,"end":SIZE},`,
    `"stance":"supports","answer":""}],"provenances":[],"is_one_origin_enough":true,"note":""}],`,
    `"next_id":4}`,
  ].join("")
    .replace("EXCERPT", excerpt)
    .replace("SIZE", "{excerpt.size}")
}

test "an interrupted quotation in a saved story is compared and remarked on once" {
  tab = open_tab("/")
  tab.store(:unsent, "story", saved_story("I will go, but not if it rains."))
  tab.click("Claim 1: Quotation differs")
  expect tab.texts(css(".quote-check h3")) == ["The quotation doesn’t match"]
  tab.store(:unsent, "story", saved_story("If it rains I will go."))
  tab.click("Claim 1: Cleared")
  expect tab.texts(css(".quote-check h3")) == ["The quotation matches"]
  expect tab.count(css(".word-same")) == 6
  tab.click("Query sheet")
  expect tab.texts(css(".query li"))
    == ["The quotation matches Ann, word for word.", "It comes firsthand from Ann."]
}

test "the panel shows all of a quotation that's only partly underlined" {
  article = "“I signed it. I regret it,” he said."
  story = story_of(article, ["I signed it."], "I signed it. They say I regret it.")
  tab = open_story(story)
  tab.click("Claim 1: Quotation differs")
  expect tab.texts(css(".quote-check li span:first-child")).join(" ") == "I signed it — I regret it"
  expect tab.texts(css(".word-different")) == ["— They say"]
}

const choice = "Compare word by word"
const nothing_compared = "No quoted words are underlined, so nothing is compared."
const partial = "Only part of the quotation was compared. Its words outside the underline weren’t."

// Opens a story's only claim, which has the verdict that's named.
fn open_claim(article: Str, underlined: Str, said: Str, verdict: Str) -> BrowserTab {
  tab = open_story(story_of(article, [underlined], said))
  tab.click("Claim 1: {verdict}")
  tab
}

fn open_sic() -> BrowserTab {
  open_claim("“They was [sic] late,” he said.", "They was", "They was late.", "Quotation differs")
}

type Afterward = nothing | reload | reopened_file | new_draft

test "a claim that's cleared on part of a quotation says so, in its panel and on the sheet" {
  set_time_limit(120s)
  tab = open_sic()
  expect not tab.is_visible(partial)
  tab.type(choice, "Only the underlined quoted words")
  match each(Afterward.nothing, Afterward.reload, Afterward.reopened_file, Afterward.new_draft) {
    :nothing => {}
    :reload => tab.reload()
    :reopened_file => {
      tab.click("Save to a file")
      tab.type(choice, "The whole quotation")
      open_saved_file(tab)
      tab.click("Replace it")
    }
    :new_draft => edit_article(tab, text => "It rained.\n\n{text}")
  }

  tab.click("Claim 1: Cleared")
  expect tab.value(choice) == "quoted_words" and tab.is_visible(partial)
  expect tab.texts(css(".quote-check li span:first-child")) == ["They", "was"]
  tab.click("Query sheet")
  tab.click("Copy as text")
  expect tab.copied() is some(text) and text.contains("\n- {partial}\n")
  tab.set_printing(true)
  expect tab.is_visible(partial)
}

test "the choice of what to compare can be undone" {
  tab = open_sic()
  tab.type(choice, "Only the underlined quoted words")
  expect tab.is_visible("Claim 1: Cleared")
  tab.click("Undo")
  expect tab.is_visible("Claim 1: Quotation differs") and tab.value(choice) == "whole_quotation"
  expect not tab.is_visible(partial)
}

test "a block quotation is compared once the checker chooses all its words" {
  article = "We never dumped waste."
  tab = open_claim(article, article, "We dumped waste.", "Cleared")
  expect tab.count(css(".quote-check")) == 0
  tab.click(nothing_compared)
  tab.type(choice, "All the underlined words")
  expect tab.is_visible("Claim 1: Quotation differs") and not tab.is_visible(partial)
  tab.click("Query sheet")
  expect tab.has_text(css(".query li"), "the quotation adds “never”.")
}

test "comparing all the underlined words is partial if their quotation runs on" {
  tab = open_sic()
  tab.type(choice, "All the underlined words")
  expect tab.is_visible("Claim 1: Cleared") and tab.is_visible(partial)
  tab.click("Query sheet")
  expect tab.is_visible(partial)
}

test "a story that was saved before there was a choice starts at the whole quotation" {
  tab = open_tab("/")
  tab.store(:unsent, "story", saved_story("If it rains I will go."))
  tab.click("Claim 1: Cleared")
  expect tab.value(choice) == "whole_quotation"
}

test "with no quotation, the choice is folded away below the origins, and keeps the focus" {
  tab = open_claim("It fell.", "It fell.", "It fell.", "Cleared")
  expect not tab.is_visible(choice)
  expect tab.bounding_box(nothing_compared).y > tab.bounding_box(css(".origins")).y
  tab.press_in(nothing_compared, "enter")
  tab.type(choice, "Only the underlined quoted words")
  expect tab.is_focused(choice)
  tab.type(choice, "All the underlined words")
  expect tab.is_focused(choice) and tab.is_visible("The quotation matches")
  tab.type(choice, "The whole quotation")
  expect tab.is_focused(nothing_compared)
}
