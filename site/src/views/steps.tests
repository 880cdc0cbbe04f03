// Steps for the tests of several views.
import test_tabs { BrowserTab, css, open_tab }
import ../rules/story { Story }
import ../rules/story_file

pub const article = "Text of the article"

pub fn open_story(story: Story) -> BrowserTab {
  tab = open_tab("/")
  tab.store(:unsent, "story", story_file.encode(story))
  tab
}

pub fn set_all_aside(tab: BrowserTab) {
  tab.press_in(article, "ctrl+a")
  tab.click("Nothing to check")
}

pub fn give_reason(tab: BrowserTab, reason: Str) {
  tab.type("Reason", reason)
  tab.click(css("dialog .primary"))
}

pub fn unchecked(tab: BrowserTab) -> List<Text> { tab.texts(css("#article .unchecked")) }

pub fn aside(tab: BrowserTab) -> List<Text> { tab.texts(css("#article .aside")) }

pub fn status(tab: BrowserTab) -> Text { tab.texts(css(".standing")).join("|") }

pub fn passages(tab: BrowserTab) -> List<Text> { tab.texts(css(".passages span")) }

pub fn selected(tab: BrowserTab) -> Text { tab.texts(css(".pick-bar p")).join("|") }

pub fn paste_draft(tab: BrowserTab, text: Str) {
  tab.click("Edit the article")
  tab.press_in("Text", "ctrl+a")
  tab.paste("Text", text)
  tab.click("Save the article")
}
