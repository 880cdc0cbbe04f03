import test_tabs { css, open_tab }

with test_tabs

test "the sheet says what each claim needs, with the worst first" {
  tab = open_tab("/")
  tab.click("Query sheet")
  expect tab.texts(css(".summary")) == ["7 claims underlined: 4 still open, 3 cleared."]
  expect tab.texts(css(".query h3")) == [
    "Claim 6 Contradicted",
    "Claim 7 Unconfirmed",
    "Claim 3 Thinly supported",
    "Claim 5 Quotation differs",
    "Claim 1 Cleared",
    "Claim 2 Cleared",
    "Claim 4 Cleared",
  ]
  expect tab.texts(css(".tone-contradicted li")) == [
    "Against it, from County records: “August 14 to 16, last summer: The town beach was closed after a storm” — can you answer this, or should the wording change?",
    "It comes firsthand from Ines Okafor. That makes one confirmation. Is there a second, independent one?",
  ]
  expect tab.texts(css(".tone-unconfirmed li")) == [
    "The trail from Coast Radio and Harbor Watch blog goes in a circle, and never reaches anyone who knows. Who knows this firsthand?",
    "Checker’s note: Has anyone actually seen one?",
  ]
  expect tab.has_text(
    css(".tone-thin li"),
    "The trail from Mayor Dunn, Tern Courier and Coast Radio only leads back to Harbor Trust press release.",
  )
  expect tab.has_text(css(".tone-misquoted li"), "has “completely” for “generally”.")
  expect tab.has_text(css(".tone-cleared li"), "it leaves out “right down there”.")
  expect tab.has_text(css(".tone-cleared li"), "answered: The Courier has the year wrong.")
}

test "the copy and the download say all that the page does, in the same order" {
  tab = open_tab("/")
  tab.click("Query sheet")
  tab.click("Copy as text")
  tab.click("Download")
  text = tab.downloads()[0].text()
  expect tab.copied() == text
  expect text.lines().filter_map(line => line.strip_prefix("- ")).join("|")
    == tab.texts(css(".query li")).join("|")
  expect text.contains("Claim 6: Contradicted\nThe town beach was not closed once last summer.\n")
}

test "a query leads back to its claim" {
  tab = open_tab("/")
  tab.click("Query sheet")
  tab.click("Claim 6")
  expect tab.texts(css(".claim h2")) == ["Claim 6 Contradicted"]
}

test "on paper, each open claim has room for a reply, and the buttons are gone" {
  tab = open_tab("/")
  tab.click("Query sheet")
  expect tab.is_visible("Print")
  tab.set_printing(true)
  expect tab.texts(css(".reply")).size == 4 and tab.is_visible("Claim 6")
  expect not tab.is_visible("Print")
}
