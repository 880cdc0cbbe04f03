// Steps for the tests of several views.
import test_tabs { BrowserTab, css, open_tab }
import ../rules/story { Story }
import ../rules/story_file

pub const article = "Text of the article"

pub fn open_story(story: Story) -> BrowserTab {
  tab = open_tab("/")
  store_story(tab, story)
  tab
}

// Saves the story as another tab would. A tab that's frozen in the background doesn't hear of that.
pub fn store_story(tab: BrowserTab, story: Story, is_heard: Bool = true) {
  tab.store(:unsent, "story", story_file.encode(story), is_heard: is_heard)
}

// Opens the file that Save to a file made.
pub fn open_saved_file(tab: BrowserTab) {
  file = tab.downloads()[0]
  tab.add_file(file.name, "application/json", file.body)
  tab.type(css("input[type=file]"), file.name)
}

pub fn set_all_aside(tab: BrowserTab) {
  tab.press_in(article, "ctrl+a")
  tab.click("Nothing to check")
}

pub fn give_reason(tab: BrowserTab, reason: Str) {
  tab.type("Reason", reason)
  tab.click(css("dialog .primary"))
}

pub fn unchecked(tab: BrowserTab) -> List<Text> { tab.texts(css("#article .unchecked")) }

pub fn aside(tab: BrowserTab) -> List<Text> { tab.texts(css("#article .aside")) }

pub fn status(tab: BrowserTab) -> Text { tab.texts(css(".standing")).join("|") }

pub fn passages(tab: BrowserTab) -> List<Text> { tab.texts(css(".passages span")) }

pub fn selected(tab: BrowserTab) -> Text { tab.texts(css(".pick-bar p")).join("|") }

// Pastes the next draft over the article. `next` makes it from the text that the form opens with.
pub fn edit_article(tab: BrowserTab, next: fn(Str) -> Text) {
  tab.click("Edit the article")
  tab.press_in("Text", "ctrl+a")
  tab.paste("Text", next(tab.value("Text")))
  tab.click("Save the article")
}

pub fn paste_draft(tab: BrowserTab, text: Str) { edit_article(tab, _ => text) }
