import test_tabs { BrowserTab, css, open_tab, role }
import ../rules/helpers {
  mill_story, place_of, put_aside, story_claiming, story_of, two_source_story,
}
import ../rules/markup
import ./steps { give_reason, open_story, paste_draft, set_all_aside, status }

with test_tabs

test "the sheet says what each claim needs, with the worst first" {
  tab = open_tab("/")
  tab.click("Query sheet")
  expect tab.texts(css(".summary")) == ["7 claims underlined: 4 still open, 3 cleared."]
  expect tab.texts(css(".query h3")) == [
    "Claim 6 Contradicted",
    "Claim 7 Unconfirmed",
    "Claim 3 Thinly supported",
    "Claim 5 Quotation differs",
    "Claim 1 Cleared",
    "Claim 2 Cleared",
    "Claim 4 Cleared",
  ]
  expect tab.texts(css(".tone-contradicted li")) == [
    "Against it, from County records: “August 14 to 16, last summer: The town beach was closed after a storm” — can you answer this, or should the wording change?",
    "It comes firsthand from Ines Okafor. That makes one confirmation. Is there a second, independent one?",
  ]
  expect tab.texts(css(".tone-unconfirmed li")) == [
    "The trail from Coast Radio and Harbor Watch blog goes in a circle, and never reaches anyone who knows. Who knows this firsthand?",
    "Checker’s note: Has anyone actually seen one?",
  ]
  expect tab.has_text(
    css(".tone-thin li"),
    "The trail from Mayor Dunn, Tern Courier and Coast Radio only leads back to Harbor Trust press release.",
  )
  expect tab.has_text(css(".tone-misquoted li"), "has “completely” for “generally”.")
  expect tab.has_text(css(".tone-cleared li"), "it leaves out “right down there”.")
  expect tab.has_text(css(".tone-cleared li"), "answered: The Courier has the year wrong.")
}

test "the copy and the download say all that the page does, in the same order" {
  tab = open_tab("/")
  tab.click("Query sheet")
  tab.click("Copy as text")
  tab.click("Download")
  text = tab.downloads()[0].text()
  expect tab.copied() == text
  expect text.lines().filter_map(line => line.strip_prefix("- ")).join("|")
    == tab.texts(css(".query li, .remainder li")).join("|")
  expect text.contains("Claim 6: Contradicted\nThe town beach was not closed once last summer.\n")
}

test "a query leads back to its claim" {
  tab = open_tab("/")
  tab.click("Query sheet")
  tab.click("Claim 6")
  expect tab.texts(css(".claim h2")) == ["Claim 6 Contradicted"]
}

test "on paper, each open claim has room for a reply, and the buttons are gone" {
  tab = open_tab("/")
  tab.click("Query sheet")
  expect tab.is_visible("Print")
  tab.set_printing(true)
  expect tab.texts(css(".reply")).size == 4 and tab.is_visible("Claim 6")
  expect not tab.is_visible("Print")
}

// The status and all that follows the claims, which have to be the same on paper and as text.
fn ending(tab: BrowserTab) -> List<Text> {
  tab.click("Query sheet")
  tab.click("Copy as text")
  copied = (tab.copied() else "").lines().filter(line => not line.is_empty())
  tab.set_printing(true)
  (printed, standing) = (tab.texts(css(".remainder :is(h3, li)")), status(tab))
  tab.set_printing(false)
  expect copied[1] == standing
  expect copied[copied.size - printed.size..]
      .map(line => line.strip_prefix("- ") else line)
      .join("|")
    == printed.join("|")
  [standing] + printed
}

test "after its claims, the sheet quotes the risky passages and counts the others" {
  expect ending(open_story(mill_story())) == [
    "Not fully checked: 0 open claims, 3 unchecked passages",
    "Unchecked passages",
    "“It employed 40 people”",
    "2 more passages, with no digit or quoted word.",
  ]
}

test "a contradiction stays first on the sheet when all else is set aside" {
  var story = mill_story()
  source = markup.add_source(edit story, "Bo", :notes, "Never")
  _ = markup.link(edit story, story.facts[0].id, source, place_of("Never", "Never"), :contradicts)
  tab = open_story(story)
  set_all_aside(tab)
  give_reason(tab, "Opinion")
  expect ending(tab) == [
    "Not fully checked: 1 open claim, 0 unchecked passages",
    "Set aside with a reason",
    "“and it was a pity. What a town. It employed 40 people” — Opinion",
  ]
  expect tab.texts(css(".sheet h3"))[0] == "Claim 1 Contradicted"
}

test "an article with no claims has a sheet, which ends with the reasons" {
  text = "She read “Moby-Dick” twice."
  tab = open_story(story_of(text, [], "Yes."))
  set_all_aside(tab)
  give_reason(tab, "A title")
  reasons: List<Text> = ["Set aside with a reason", "“She read “Moby-Dick” twice” — A title"]
  expect ending(tab) == ["Fully checked"] + reasons
  tab.click(role(:tab, "Markup"))
  paste_draft(tab, "It rained.\n\n{text}")
  expect ending(tab)
    == [
      "Not fully checked: 0 open claims, 1 unchecked passage",
      "Unchecked passages",
      "1 passage, with no digit or quoted word.",
    ] + reasons
}

test "a reason's line has no word that lacks that reason" {
  var story = story_of("In 1 we ran. In 2 we hid. So. In 3 we left. In 4 too.", ["ran"], "Yes.")
  put_aside(edit story, "So")
  put_aside(edit story, "In 4 too", reason: "Late")
  put_aside(edit story, story.text, reason: "Dates")
  expect ending(open_story(story))[2..]
    == ["“In 1 we” — Dates", "“In 2 we hid” — Dates", "“In 3 we left” — Dates", "“In 4 too” — Late"]
}

test "two reports that repeat a source with no text are one confirmation" {
  closure = "The plant closed in 2009."
  var story = two_source_story(closure, closure, closure, closure)
  reports = story.sources.map(source => source.id)
  clerk = markup.add_source(edit story, "Clerk", :interview, "")
  for report in reports { markup.set_provenance(edit story, report, :repeats(clerk)) }
  tab = open_story(story)
  tab.click("Read Clerk")
  expect tab.is_visible("This source has no text, but others can be marked as repeating it.")
  expect tab.is_visible("Claim 1: Thinly supported")
  tab.click("Query sheet")
  expect tab.texts(css(".query li")) == [
    "The trail from Courier and Gazette only leads back to Clerk. That makes one confirmation. Is there a second, independent one?",
  ]
}

test "a quotation with no source is asked about on the sheet, and Origins has nothing to show" {
  tab = open_story(story_claiming("“We swam,” Bell said."))
  tab.click("Query sheet")
  expect tab.texts(css(".query h3")) == ["Claim 1 Unconfirmed"]
  expect tab.texts(css(".query li"))
    == ["Where was “We swam,” said?", "Nothing supports this yet. Who knows this firsthand?"]
  tab.click("Origins")
  expect tab.is_visible(
    "No claim has more sources than origins, going by what you’ve recorded so far."
  )
}
