import unicode
import widgets/dialog
import ../rules/markup
import ../rules/origins { SourceId }
import ../rules/prose
import ../rules/source_edits
import ../rules/story { Source, SourceKind }
import ../state/attention
import ../state/desk
import ./form_dialog { FormDialog }

data Draft { name: Text = "", kind: SourceKind = :interview, text: Text = "" }

// Edits `source`, or adds one if that's none.
pub view SourceForm(source: Source? = none, on.close) {
  var opened_with = draft_of(source)
  var draft = draft_of(source)
  var problem = ""

  action submit() {
    skip if running

    tidied = Draft {
      name: prose.tidied(@draft.name),
      kind: @draft.kind,
      text: prose.tidied(@draft.text),
    }

    existing = source?.id
    if existing is some(id) and not await accepts_reframing(id, tidied.text) { return }
    @problem = save(existing, tidied) else ""
    if @problem.is_empty() { await on.close() }
  }

  <FormDialog
    title={if source is none { "Add a source" } else { "Edit the source" }}
    accept="Save the source"
    has_changes={@draft != @opened_with}
    is_stale={draft_of(source) != @opened_with}
    problem={@problem}
    on.save={submit()}
    on.close={on.close()}
  >
    <label>
      "Name"
      <input autofocus placeholder="A person, a report or a publication" value={edit @draft.name}/>
    </label>
    <label>
      "Kind"
      <select value={edit @draft.kind}>
        for choice in SourceKind.all { <option value={choice.name}>{choice.label}</option> }
      </select>
    </label>
    <label>
      "Text"
      <textarea
        placeholder="Paste it here, or leave this empty for a source that you only know through others."
        value={edit @draft.text}
      ></textarea>
    </label>
  </FormDialog>
}

fn draft_of(source: Source?) -> Draft {
  source.map(it => Draft { name: it.name, kind: it.kind, text: it.text }) else Draft {}
}

// An excerpt can keep its words and lose its meaning, as when "not" is put in front of it.
fn accepts_reframing(id: SourceId, text: Str) -> Bool {
  changed = source_edits.reframed(desk.story, id, text)
  if changed.is_empty() { return true }
  await dialog.confirm(
    "This edit changes the words around {changed.size.with_noun("excerpt", "excerpts")}",
    detail: changed.map(it => "Claim {it.claim_number}: {it.sentences}").join(" · "),
    accept: "Save anyway",
    decline: "Keep editing",
  )
}

// Returns what's wrong, if the draft can't be saved.
fn save(existing: SourceId?, draft: Draft) -> Text? {
  (name, kind, text) = (draft.name, draft.kind, draft.text)
  if problem_with_name(existing, name) is some(problem) { return problem }
  id = existing else {
    attention.open_source(desk.change(story => markup.add_source(edit story, name, kind, text)))
    return none
  }

  missing = try desk.change(story => source_edits.revise_source(edit story, id, name, kind, text))
  "A claim is linked to “{missing}”. Put those words back, or unlink them first."
}

// One source that's entered twice would count as two origins.
fn problem_with_name(existing: SourceId?, name: Str) -> Text? {
  if name.is_empty() { return "Give the source a name." }
  wanted = unicode.name_key(name)
  twin = try desk.story.sources.first_where(
    it => it.id != existing and unicode.name_key(it.name) == wanted
  )
  "There’s already a source called {twin.name}. Add this text to that one, so that it counts once."
}
