import test_tabs { BrowserTab, css, in_row, open_tab, role, wait }
import ../rules/helpers { caption_story, mill_story, place_of }
import ../rules/markup
import ../rules/story_file
import ./steps { open_saved_file, open_story, store_story }

with test_tabs

const menu = "Copy excerpts from…"

fn open_claim(tab: BrowserTab, number: Int) {
  tab.click(css(".claim-number[data-number='{number}']"))
}

fn copy_from(tab: BrowserTab, number: Int) {
  tab.click(menu)
  tab.click(css("[role=menuitem] strong", text: "{number}"))
}

fn copied(from: Int, to: Int, seen: Str = "anchor") -> BrowserTab {
  tab = open_story(caption_story(seen: seen))
  open_claim(tab, to)
  copy_from(tab, from)
  tab
}

fn heading(tab: BrowserTab) -> Text { tab.texts(css(".claim h2")).join("|") }

// The newest toast, without its button.
fn notice(tab: BrowserTab) -> Text { tab.texts(css(".toast"))[0].replace(" ×", "") }

fn excerpts(tab: BrowserTab) -> List<Text> { tab.texts(css(".excerpt blockquote")) }

test "the other claims that have excerpts are offered, by number and wording" {
  tab = open_story(caption_story())
  open_claim(tab, 8)
  tab.click(menu)
  expect tab.texts(role(:menuitem)) == [
    "1 The cannery at its mouth closed in 2009",
    "2 Volunteers have planted four million of them since 2021",
    "3 Nitrogen in the harbor has fallen by 40 percent.",
    "4 “I can see my own anchor … for the first time in thirty years,”",
    "5 “The harbor is completely safe for swimming,”",
    "6 The town beach was not closed once last summer.",
    "7 Seahorses have returned to the eelgrass off the north pier.",
  ]
}

test "a claim that has the only excerpt is offered to the other, and is offered nothing" {
  var story = mill_story()
  _ = markup.underline(edit story, place_of("What a town.", story.text))
  tab = open_story(story)
  open_claim(tab, 1)
  expect not tab.is_visible(menu)
  open_claim(tab, 2)
  tab.click(menu)
  expect tab.texts(role(:menuitem)) == ["1 The mill closed in 2009"]
}

test "a copy brings an answer, adds nothing the second time, and is one step for Undo" {
  tab = copied(1, 8)
  expect notice(tab) == "Added 3 excerpts from claim 1." and heading(tab) == "Claim 8 Cleared"
  expect tab.has_text(css(".answer"), "Answered: The Courier has the year wrong.")
  copy_from(tab, 1)
  expect notice(tab) == "Nothing is new. This claim already has every excerpt of claim 1."
  expect excerpts(tab).size == 3
  tab.click("Undo")
  expect heading(tab) == "Claim 8 Unconfirmed" and excerpts(tab) == [] and tab.is_disabled("Undo")
}

test "reopening the copy of a contradiction leaves the first answered, however it's saved" {
  set_time_limit(120s)
  tab = copied(1, 8)
  tab.click("Reopen")
  expect tab.is_visible("Claim 8: Contradicted") and tab.is_visible("Claim 1: Cleared")
  tab.reload()
  expect tab.is_visible("Claim 8: Contradicted") and tab.is_visible("Claim 1: Cleared")
  tab.click("Save to a file")
  tab.click("Load the example")
  tab.click("Replace it")
  open_saved_file(tab)
  expect tab.is_visible("Claim 8: Contradicted") and tab.is_visible("Claim 1: Cleared")
}

test "turning or unlinking a copy leaves the first as it was" {
  tab = copied(1, 8)
  tab.click(in_row("March 2009: Tern Cannery closed", each("Change to a contradiction", "Unlink")))
  expect heading(tab) != "Claim 8 Cleared" and tab.is_visible("Claim 1: Cleared")
}

test "the claim's own excerpt stays first and isn't linked twice, and its note stays" {
  var story = caption_story()
  own = copy story.facts[0].links[1]
  _ = markup.link(edit story, story.facts[7].id, own.source, own.span, :supports)
  tab = open_story(story)
  open_claim(tab, 8)
  tab.type("Your note to the writer", "Caption")
  copy_from(tab, 1)
  expect notice(tab) == "Added 2 excerpts from claim 1." and excerpts(tab).size == 3
  expect tab.texts(css(".excerpt.tone-supports blockquote")) == [
    "March 2009: Tern Cannery closed",
    "The cannery closed in 2009. I worked the last shift myself.",
  ]
  expect tab.value("Your note to the writer") == "Caption"
}

test "answering a contradiction afterward doesn't answer its copy" {
  tab = copied(6, 9)
  expect notice(tab) == "Added 2 excerpts from claim 6." and heading(tab) == "Claim 9 Contradicted"
  open_claim(tab, 6)
  tab.type("Answer", "That was the north beach.")
  tab.click("Record the answer")
  expect heading(tab) == "Claim 6 Thinly supported" and tab.is_visible("Claim 9: Contradicted")
}

test "One is enough isn't copied, and the claim's own quotation is compared" {
  seen = each("anchor", "boat")
  tab = copied(4, 10, seen: seen)
  expect notice(tab) == "Added 1 excerpt from claim 4."
  expect heading(tab) == "Claim 10 Thinly supported"
  tab.click(css(".origins input"))
  expect heading(tab) == "Claim 10 {if seen == "boat" { "Quotation differs" } else { "Cleared" }}"
}

test "the page says who repeats whom came too, and why a copy is refused" {
  tab = copied(3, 8)
  expect notice(tab)
    == "Added 4 excerpts from claim 3. Now recorded for this claim too: Coast Radio repeats Harbor Trust press release. Mayor Dunn repeats Tern Courier."
  expect heading(tab) == "Claim 8 Thinly supported"
  copy_from(tab, 7)
  expect notice(tab)
    == "Nothing was copied, since this claim and claim 7 disagree on how Coast Radio knows. Make them agree, and copy again."
  expect excerpts(tab).size == 4
  tab.click("Undo")
  expect tab.count(css(".override")) == 0 and tab.is_disabled("Undo")
}

test "the page says when a contradiction was left, because the claim has it as support" {
  tab = copied(6, 9)
  tab.click("Change to support")
  copy_from(tab, 6)
  expect notice(tab).ends_with(
    " Left as it was: 1 excerpt that one claim has as support and the other as a contradiction."
  )
}

test "two tabs can each copy, and a frozen one is told that a claim has gone" {
  set_time_limit(120s)
  first = open_story(caption_story())
  second = open_tab("/")
  open_claim(first, 8)
  open_claim(second, 9)
  first.click(menu)
  copy_from(second, 6)
  first.click(css("[role=menuitem] strong", text: "1"))
  expect second.is_visible("Claim 8: Cleared") and first.is_visible("Claim 9: Contradicted")

  var theirs = caption_story()
  markup.remove_fact(edit theirs, theirs.facts[1].id)
  store_story(first, theirs, is_heard: false)
  copy_from(first, 2)
  expect notice(first).ends_with("has been removed in another tab.") and excerpts(first) == []
  expect first.stored(:unsent, "story") == story_file.encode(theirs)
}

test "the keys alone can copy, and the focus comes back" {
  tab = open_story(caption_story())
  open_claim(tab, 8)
  tab.press_in(menu, "enter")
  for key in ["down", "enter"] { tab.press(key) }
  expect notice(tab) == "Added 3 excerpts from claim 2." and tab.is_focused(menu)
  tab.press("ctrl+z")
  expect excerpts(tab) == []
}

test "on a phone, the claims fit the screen, and a tap copies" {
  tab = open_story(caption_story())
  tab.resize(360, 740)
  tab.tap("Claim 8: Unconfirmed")
  tab.tap(menu)
  box = tab.bounding_box(role(:menu))
  expect box.x >= 0.0
    and box.x + box.width <= 360.0
    and box.y >= 0.0
    and box.y + box.height <= 740.0
  expect not tab.overflows_horizontally(role(:menu))
  tab.tap(css("[role=menuitem] strong", text: "7"))
  expect excerpts(tab).size == 2
  wait(1s)
  toast = tab.bounding_box(css(".toast"))
  expect toast.y + toast.height <= tab.bounding_box(css(".switcher")).y
}
