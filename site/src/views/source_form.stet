import unicode
import ../rules/markup
import ../rules/prose
import ../rules/story { SourceKind }
import ../state/attention
import ../state/desk
import ./form_dialog { FormDialog }

pub view SourceForm(on.close) {
  var name = ""
  var kind = SourceKind.interview
  var text = ""
  var problem = ""

  fn save() {
    (new_name, new_kind, new_text) = (prose.tidied(@name), @kind, prose.tidied(@text))
    @problem = problem_with(new_name) else ""
    if not @problem.is_empty() { return }
    attention.open_source(
      desk.change(story => markup.add_source(edit story, new_name, new_kind, new_text))
    )
    on.close()
  }

  <FormDialog
    title="Add a source"
    accept="Save the source"
    has_changes={@name != "" or @text != ""}
    problem={@problem}
    on.save={save()}
    on.close={on.close()}
  >
    <label>
      "Name" <input autofocus placeholder="A person, a report or a publication" value={edit @name}/>
    </label>
    <label>
      "Kind"
      <select value={edit @kind}>
        for choice in SourceKind.all { <option value={choice.name}>{choice.label}</option> }
      </select>
    </label>
    <label>
      "Text"
      <textarea
        placeholder="Paste it here, or leave this empty for a source that you only know through others."
        value={edit @text}
      ></textarea>
    </label>
  </FormDialog>
}

// One source that's entered twice would count as two origins.
fn problem_with(name: Str) -> Text? {
  if name.is_empty() { return "Give the source a name." }
  twin =
    try desk.story.sources.first_where(it => unicode.name_key(it.name) == unicode.name_key(name))
  "There’s already a source called {twin.name}. Add this text to that one, so that it counts once."
}
