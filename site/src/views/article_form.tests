import test_tabs { css, open_tab, wait }
import ../rules/helpers { plea_story, story_of }
import ./steps { edit_article, open_story, paste_draft }

with test_tabs

test "a corrected quotation is cleared once it has been looked at again" {
  tab = open_tab("/")
  edit_article(tab, text => text.replace("completely", "generally"))
  tab.click("Claim 5: Reworded")
  expect tab.texts(css(".reworded blockquote"))
    == ["“The harbor is completely safe for swimming,” he told me."]
  tab.click("I’ve checked the new wording")
  expect tab.is_visible("Claim 5: Cleared")
}

test "a sentence that's edited on the line above its claim is shown whole, until it's accepted" {
  article = "The town’s last paper mill\nclosed in 2009."
  tab = open_story(story_of(article, ["closed in 2009."], "It closed in 2009."))
  expect tab.is_visible("Claim 1: Cleared")
  edit_article(tab, text => text.replace("mill", "mill never"))
  tab.click("Claim 1: Reworded")
  expect tab.texts(css(".reworded blockquote")) == ["The town’s last paper mill closed in 2009."]
  tab.click("I’ve checked the new wording")
  expect tab.is_visible("Claim 1: Cleared")
}

test "cutting a claim is asked about first" {
  tab = open_tab("/")
  edit_article(tab, text => text.replace(" Nitrogen in the harbor has fallen by 40 percent.", ""))
  expect tab.is_visible("This draft cuts 1 claim")
  tab.click("Keep editing")
  expect tab.count(css(".claim-number")) == 7
  tab.click("Save the article")
  tab.click("Save anyway")
  expect tab.count(css(".claim-number")) == 6 and tab.is_visible("Claim 5: Contradicted")
}

test "an edit drops the selection, and later ones are read from the new text" {
  tab = open_tab("/")
  tab.click(css("#article span", text: "Then came the oysters."))
  edit_article(tab, text => text.replace("Ten years", "A whole decade"))
  expect tab.count(css(".pick-bar")) == 0
  sentence = css("#article span", text: "Then came the oysters.")
  tab.point_at(sentence, 10.0, 10.0)
  tab.double_click(sentence)
  wait(100ms)
  expect tab.texts(css(".pick-bar p")) == ["Then"]
}

test "a form says so if another tab has edited the same text" {
  first = open_tab("/")
  first.click("Edit the article")
  edit_article(open_tab("/"), text => text.replace("Ten", "Nine"))
  expect first.has_text(css("dialog .alert"), "changed in another tab")
}

const bell = "Bell was arrested in May. He pleaded guilty."
const cole = "Cole was arrested in June. He pleaded guilty."

test "swapped paragraphs take their claims with them, though both have the same words" {
  tab = open_story(plea_story("{bell}\n\n{cole}"))
  expect tab.is_visible("Claim 1: Cleared") and tab.is_visible("Claim 2: Contradicted")
  paste_draft(tab, "{cole}\n\n{bell}")
  expect tab.count(css("dialog")) == 0
  expect tab.is_visible("Claim 1: Contradicted") and tab.is_visible("Claim 2: Cleared")
  tab.click("Query sheet")
  expect tab.texts(css(".query h3")) == ["Claim 1 Contradicted", "Claim 2 Cleared"]
}

test "a draft that cuts Cole's plea alone asks first, and leaves Bell's cleared" {
  tab = open_story(plea_story("{bell}\n\n{cole}"))
  paste_draft(tab, "{bell}\n\nCole was arrested in June.")
  expect tab.is_visible("This draft cuts 1 claim")
  tab.click("Save anyway")
  expect tab.count(css(".claim-number")) == 1 and tab.is_visible("Claim 1: Cleared")
  expect tab.texts(css("#article p:first-child mark")) == ["He pleaded guilty."]
}

test "a heading that moves only rewords the claim below it if no blank line parts them" {
  (gap, closure) = (each("\n", "\n\n"), "The mill closed in 2009.")
  tab = open_story(story_of("Hard times{gap}{closure}{gap}It rained.", [closure], closure))
  expect tab.is_visible("Claim 1: Cleared")
  paste_draft(tab, "It rained.{gap}{closure}{gap}Hard times")
  expect tab.count(css("dialog")) == 0
  if gap == "\n" {
    tab.click("Claim 1: Reworded")
    expect tab.texts(css(".reworded blockquote")) == ["Hard times The mill closed in 2009."]
  } else {
    expect tab.is_visible("Claim 1: Cleared")
  }
}
