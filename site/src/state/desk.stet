// The story that's being checked, which is saved in the browser as it changes.
import storage
import extra/undo
import ../rules/coverage
import ../rules/example
import ../rules/story { FactId, Story }
import ../rules/markup
import ../rules/outline { Outline }
import ../rules/status { Status }
import ../rules/story_file
import ../rules/verdict

var history = undo.History<Story>.new(max_steps: 100)

// The claim whose note was the last thing to change.
var noted: FactId? = none

// Undo would erase what another tab has done, so the history ends when one saves. A tab that
// was frozen may not have heard of that, so each change begins by reading the slot again.
live saved = storage.slot(
  "story",
  example.harbor_story(),
  from_text: story_file.decode,
  area: :unsent,
  shows_notice: false,
  on.outside_change: forget_history(),
)

pub live story = @saved.value
pub live findings = verdict.findings(@story)

// A live value is only worked out again when one that it reads changes. So slow work reads these,
// and not the whole story, which changes at each key of a note.
live text = @story.text
live annotations = coverage.annotations_of(@story)
pub live sources = @story.sources

pub live outline = Outline(@text)
pub live stretches = coverage.stretches(@annotations, @outline)
pub live status = Status(@findings, @stretches)
pub live is_untouched_example = @story == example.harbor_story()
pub live is_unreadable = @saved.is_unreadable
pub live is_unsaved = @saved.has_failed
pub live can_undo = @history.can_undo()
pub live can_redo = @history.can_redo()

// Makes a change as one step for Undo.
pub fn change<R: Owned>(make: pure fn(edit Story) -> R) -> R {
  @saved.read_again()
  @noted = none
  before = copy @story
  outcome = @saved.change(make)
  if @story != before { @history.record(before) }
  outcome
}

// A note is saved at every key, but a run of typing is one step for Undo.
pub fn type_note(id: FactId, note: Str) {
  @saved.read_again()
  if @noted != id { @history.record(@story) }
  @noted = id
  @saved.change(it => markup.set_note(edit it, id, note))
}

fn forget_history() {
  @noted = none
  @history.clear()
}

pub fn undo_change() {
  @saved.read_again()
  var current = copy @story
  if @history.undo(edit current) { go_back_to(current) }
}

pub fn redo_change() {
  @saved.read_again()
  var current = copy @story
  if @history.redo(edit current) { go_back_to(current) }
}

// The slot's `set` would replace whatever another tab has saved, which `change` never does.
fn go_back_to(version: Story) {
  @noted = none
  @saved.change(it => it = copy version)
}
