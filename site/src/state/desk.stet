// The story that's being checked, which is saved in the browser as it changes.
import storage
import extra/undo
import ../rules/example
import ../rules/story { Story }
import ../rules/verdict

var history = undo.History<Story>.new(max_steps: 100)

// Undo would erase what another tab has done, so the history ends when one saves.
live saved =
  storage.slot("story", example.harbor_story(), area: :unsent, on.outside_change: @history.clear())

pub live story = @saved.value
pub live findings = verdict.findings(@story)
pub live can_undo = @history.can_undo()
pub live can_redo = @history.can_redo()

// Makes a change as one step for Undo.
pub fn change<R: Owned>(make: pure fn(edit Story) -> R) -> R {
  before = copy @story
  outcome = @saved.change(make)
  if @story != before { @history.record(before) }
  outcome
}

pub fn undo_change() {
  var current = copy @story
  if @history.undo(edit current) { @saved.set(current) }
}

pub fn redo_change() {
  var current = copy @story
  if @history.redo(edit current) { @saved.set(current) }
}
