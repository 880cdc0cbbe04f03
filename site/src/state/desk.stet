// The story that's being checked, which is saved in the browser as it changes.
import storage
import ../rules/example
import ../rules/verdict

live saved = storage.slot("story", example.harbor_story(), area: :unsent)

pub live story = @saved.value
pub live findings = verdict.findings(@story)
