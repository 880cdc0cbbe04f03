import test_tabs { BrowserTab, css, open_tab }
import ./rules/helpers { two_source_story }
import ./rules/markup
import ./rules/prose
import ./rules/story { Story }
import ./views/steps

with test_tabs

test "a first visit shows the example, with its worst claims first" {
  tab = open_tab("/")
  expect tab.texts(css(".overview h2")) == ["3 of 7 cleared"]
  expect tab.count(css(".welcome .member")) == 4 and tab.has_text(css(".welcome p"), "claim 3 is")
  expect tab.texts(css(".overview li strong")) == [
    "6 · Contradicted",
    "7 · Unconfirmed",
    "3 · Thinly supported",
    "5 · Quotation differs",
    "1 · Cleared",
    "2 · Cleared",
    "4 · Cleared",
  ]
  expect tab.count(css(".progress .tone-cleared")) == 3 and tab.count(css(".progress span")) == 7
  expect tab.texts(css("#article mark.tone-contradicted"))
    == ["The town beach was not closed once last summer."]
}

test "a claim's number opens it" {
  tab = open_tab("/")
  expect tab.attribute("Claim 3: Thinly supported", "data-number") == "3"
  tab.click("Claim 3: Thinly supported")
  expect tab.texts(css("#article mark.open"))
    == ["Nitrogen in the harbor has fallen by 40 percent."]
}

fn add_supporting_source(tab: BrowserTab, name: Str, text: Str) {
  tab.click("Add a source")
  tab.type("Name", name)
  tab.type("Text", text)
  tab.click("Save the source")
  tab.click(css("#source .stop", text: text))
  tab.click("Supports claim 1")
}

test "the example in README.md runs as it's shown" {
  set_time_limit(120s)
  tab = open_tab("/")
  tab.click("New article")
  tab.type("Headline", "The Mill")
  tab.type("Text", "The mill closed in 2009.")
  tab.click("Start checking")
  tab.click(css("#article .stop"))
  tab.click("Underline as a claim")
  expect tab.is_visible("Claim 1: Unconfirmed")
  add_supporting_source(tab, "Courier", "The mill shut in 2009.")
  expect tab.is_visible("Claim 1: Thinly supported")
  tab.click("All sources")
  add_supporting_source(tab, "Gazette", "It closed in 2009, the Courier says.")
  expect tab.is_visible("Claim 1: Cleared")
  expect tab.texts(css(".origins h3")) == ["2 sources, 2 independent origins Needs 2"]
  tab.type("How Gazette knows this", "Repeats Courier")
  expect tab.is_visible("Claim 1: Thinly supported")
  expect tab.texts(css(".origins h3")) == ["2 sources, 1 independent origin Needs 2"]
  tab.click("Query sheet")
  expect tab.texts(css(".query li")) == [
    "It comes firsthand from Courier. The trail from Gazette only leads back to Courier. That makes one confirmation. Is there a second, independent one?",
  ]
}

fn filler(sentences: Size) -> Text {
  List
    .filled_by(sentences, i => {
      "The board’s inspector found “crack number {i} in the wall,” and wrote it down.{if i % 5 == 4 { "\n\n" } else { " " }}"
    })
    .join("")
}

// An article of 7,000 words with 200 claims, and 100,000 words of sources.
fn long_feature() -> Story {
  var story = Story("The Dam", filler(500))
  sentences = prose.click_sentences(story.text)
  for i in 0..15 {
    _ = markup.add_source(edit story, "Source {i}", :notes, filler(500))
  }

  for i, span in sentences[..200] {
    fact = markup.underline(edit story, span) else panic("sentences don't overlap")
    for other in 0..i % 4 {
      source = story.sources[(i + other) % 15].id
      _ = markup.link(edit story, fact, source, span, :supports)
    }
  }

  story
}

test "a long feature can be worked on" {
  set_time_limit(120s)
  tab = steps.open_story(long_feature())
  expect tab.texts(css(".overview h2")) == ["100 of 200 cleared"]
  tab.click("Claim 198: Thinly supported")
  tab.click(css(".lead:first-of-type .tone-supports"))
  expect tab.is_visible("Claim 198: Cleared")
  tab.click(css(".excerpt .link", text: "Source 2"))
  expect 0.0 < tab.bounding_box(css("#source mark")).y < 800.0
  tab.type("Your note to the writer", "Which one?")
}

test "a long feature can be set aside, and its next draft shows just what's new" {
  set_time_limit(120s)
  story = long_feature()
  tab = steps.open_story(story)
  expect steps.status(tab) == "Not fully checked: 100 open claims, 300 unchecked passages"
  steps.set_all_aside(tab)
  steps.give_reason(tab, "Checked last year")
  steps.paste_draft(tab, "{story.text}Its owner stole $2 million.")
  expect steps.passages(tab) == ["Its owner stole $2 million"]
}

test "in a long feature, the claim to copy from is found by its number" {
  set_time_limit(120s)
  tab = steps.open_story(long_feature())
  tab.click("Claim 1: Unconfirmed")
  tab.click("Copy excerpts from…")
  expect tab.count(css("[role=menuitem]")) == 150
  for key in ["1", "9", "6"] { tab.press(key) }
  item = tab.bounding_box(css("[role=menuitem]:focus"))
  expect item.y > 0.0 and item.y + item.height < 800.0
  tab.press("enter")
  expect tab.has_text(css(".toast"), "Added 3 excerpts from claim 196.")
  expect tab.is_visible("Claim 1: Quotation differs")
}

test "clicking and typing at random breaks nothing" {
  set_time_limit(120s)
  tab = open_tab("/")
  tab.click("Claim 3: Thinly supported")
  tab.run_random_steps(80)
}

fn is_asked_at_reload(tab: BrowserTab) -> Bool {
  tab.reload()
  tab.browser_messages() == ["Leave site?"]
}

test "an answer that's been reopened isn't lost at a reload without a question" {
  tab = open_tab("/")
  tab.click("Claim 1: Cleared")
  tab.click("Reopen")
  expect is_asked_at_reload(tab)
}

type Typing = answer | new_source | edited_source | new_article | edited_article | unsaved_note

// Types something that the browser hasn't saved, and returns the button that ends that.
fn begin(tab: BrowserTab, typing: Typing) -> Str {
  tab.click("Claim 6: Contradicted")
  match typing {
    :answer => {
      tab.type("Answer", "That was the north beach.")
      tab.click("Query sheet")
      return "Record the answer"
    }
    :unsaved_note => {
      tab.set_storage_full(true)
      tab.type("Your note to the writer", "Which beach?")
      tab.set_storage_full(false)
      return "Remove this underline"
    }
    :new_source => tab.click("Add a source")
    :edited_source => {
      tab.click("Read Mayor Dunn")
      tab.click("Edit the source")
    }
    :new_article => tab.click("New article")
    :edited_article => tab.click("Edit the article")
  }

  tab.type("Text", "An hour’s notes.")
  "Cancel"
}

test "the browser asks before the page is left, just when that would lose something" {
  set_time_limit(120s)
  typing = each(
    Typing.answer, Typing.new_source, Typing.edited_source, Typing.new_article,
    Typing.edited_article, Typing.unsaved_note,
  )
  is_ended = each(false, true)
  tab = open_tab("/")
  ending = begin(tab, typing)
  if is_ended {
    if typing == :answer { tab.click("Claim 6") }
    tab.click(ending)
    if ending == "Cancel" { tab.click("Discard") }
  }

  expect is_asked_at_reload(tab) == not is_ended
}

test "one long report under two names is questioned, and a note can be typed beside that" {
  set_time_limit(120s)
  closure = "The plant closed in 2009."
  report = "{filler(1430)}{closure}"
  tab = steps.open_story(two_source_story(report, closure, report, closure))
  tab.click("Claim 1: Cleared")
  tab.type("Your note to the writer", "Is this the wire’s report?")
  expect tab.has_text(css(".echo p"), "Courier and Gazette share 20025 words in a row.")
}
