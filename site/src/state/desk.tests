import test_tabs { BrowserTab, css, open_tab }
import ../views/steps { store_story }

with test_tabs

const note_field = "Your note to the writer"

fn warns(tab: BrowserTab) -> Bool {
  tab.texts(css("[role=alert]")).any(text => text.contains("changes aren’t saved"))
}

// A note is saved, and then the storage fills up before a contradiction is reopened.
fn tab_with_unsaved_change() -> BrowserTab {
  tab = open_tab("/")
  tab.click("Claim 1: Cleared")
  tab.type(note_field, "Saved")
  expect not warns(tab)
  tab.set_storage_full(true)
  tab.click("Reopen")
  tab
}

test "a save that fails is shown for as long as saves fail, and harms no earlier work" {
  tab = tab_with_unsaved_change()
  expect warns(tab) and not tab.is_visible("Dismiss")
  tab.type(note_field, "Unsaved")
  expect tab.is_visible("Claim 1: Contradicted") and tab.value(note_field) == "Unsaved"
  tab.click("Query sheet")
  expect warns(tab)
  tab.reload()
  tab.click("Claim 1: Cleared")
  expect tab.value(note_field) == "Saved"
}

test "work that the browser has no room for can be saved to a file" {
  tab = tab_with_unsaved_change()
  tab.click("Save to a file")
  copied = story_file.decode(tab.downloads()[0].body.utf8_lossy()) else panic("it's a story")
  expect verdict.findings(copied)[0].verdict == :contradicted and copied.facts[0].note == "Saved"
}

test "once there's room, the next change saves those that failed too" {
  tab = tab_with_unsaved_change()
  tab.set_storage_full(false)
  tab.type(note_field, "Later")
  expect not warns(tab)
  tab.reload()
  tab.click("Claim 1: Contradicted")
  expect tab.value(note_field) == "Later"
}

test "Undo and Redo work while nothing can be saved" {
  tab = tab_with_unsaved_change()
  tab.click("Undo")
  expect tab.is_visible("Claim 1: Cleared")
  tab.click("Redo")
  expect tab.is_visible("Claim 1: Contradicted") and warns(tab)
}

test "if another tab saves meanwhile, neither tab's work replaces the other's" {
  first = tab_with_unsaved_change()
  first.set_storage_full(false)
  second = open_tab("/")
  second.click("Claim 2: Cleared")
  second.type(note_field, "Theirs")
  first.type(note_field, "Mine")
  expect warns(first) and first.is_visible("Claim 1: Contradicted")
  second.reload()
  second.click("Claim 2: Cleared")
  expect second.value(note_field) == "Theirs"
}

// Saves a note on the second claim, as another tab would.
fn save_elsewhere(tab: BrowserTab, is_heard: Bool = true) {
  var theirs = stored_story(tab)
  theirs.facts[1].note = "Theirs"
  store_story(tab, theirs, is_heard: is_heard)
}

fn stored_story(tab: BrowserTab) -> Story {
  story_file.decode(tab.stored(:unsent, "story") else "") else panic("a story has been saved")
}

test "undoing unsaved work doesn't erase what another tab has saved meanwhile" {
  tab = tab_with_unsaved_change()
  tab.set_storage_full(false)
  save_elsewhere(tab)
  tab.click("Undo")
  expect stored_story(tab).facts[1].note == "Theirs"
  expect tab.is_visible("Claim 1: Cleared")

  // With nothing left unsaved, this tab catches up.
  tab.click("Next claim")
  expect tab.value(note_field) == "Theirs" and not warns(tab)
}

type Move = undoes | redoes | changes | types

fn make(tab: BrowserTab, move: Move) {
  match move {
    :undoes => tab.press_in("All claims", "ctrl+z")
    :redoes => tab.press_in("All claims", "ctrl+shift+z")
    :changes => tab.click(css(".origins input"))
    :types => tab.type(note_field, "Mine")
  }
}

// A tab that's frozen in the background doesn't hear of the other's save.
test "nothing that's done in one tab erases what another has saved" {
  set_time_limit(120s)
  (is_full, is_heard) = (each(false, true), each(false, true))
  first = each(Move.undoes, Move.redoes, Move.changes, Move.types)
  tab = open_tab("/")
  tab.click("Claim 1: Cleared")
  tab.type(note_field, "Saved")
  tab.set_storage_full(is_full)
  for move in [Move.changes, Move.changes, Move.undoes] { make(tab, move) }
  tab.set_storage_full(false)
  save_elsewhere(tab, is_heard: is_heard)
  for move in [first, Move.undoes, Move.undoes, Move.redoes] {
    make(tab, move)
    expect stored_story(tab).facts[1].note == "Theirs"
  }
}
