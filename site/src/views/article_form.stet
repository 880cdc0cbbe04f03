import widgets/dialog
import ../rules/prose
import ../rules/revision
import ../state/desk
import ./form_dialog { FormDialog }

pub data Draft { title: Text, text: Text }

pub view ArticleForm(
  heading: Str,
  accept: Str,
  hint: Str,
  current: Draft,
  on.save: Draft,
  on.close,
) {
  var opened_with = current
  var draft = current
  var problem = ""

  fn save() {
    (title, text) = (prose.tidied(@draft.title), prose.tidied(@draft.text))
    @problem = if text.is_empty() { "Paste in the article’s text." } else { "" }
    if not @problem.is_empty() { return }
    on.save(Draft { title: if title.is_empty() { "Untitled" } else { title }, text })
  }

  <FormDialog
    title={heading}
    accept={accept}
    has_changes={@draft != @opened_with}
    is_stale={current != @opened_with}
    problem={@problem}
    on.save={save()}
    on.close={on.close()}
  >
    <label>"Headline" <input value={edit @draft.title}/></label>
    <label>
      "Text" <textarea placeholder="Paste the article here." value={edit @draft.text}></textarea>
    </label>
    <small class="muted">{hint}</small>
  </FormDialog>
}

pub view ReviseArticle(on.close) {
  action revise(draft: Draft) {
    skip if running

    var trial = copy desk.story
    revision.revise_article(edit trial, draft.title, draft.text)
    lost = desk.story.facts.filter(fact => trial.fact(fact.id) is none)
    if not lost.is_empty() {
      agreed = await dialog.confirm(
        "This draft cuts {lost.size.with_noun("claim", "claims")}",
        detail: lost.map(fact => fact.span.of_text(desk.story.text)).join(" · "),
        accept: "Save anyway",
        decline: "Keep editing",
      )
      if not agreed { return }
    }

    desk.change(story => revision.revise_article(edit story, draft.title, draft.text))
    await on.close()
  }

  <ArticleForm
    heading="Edit the article"
    accept="Save the article"
    hint="Make a correction, or paste the next draft. Underlines follow their words. If a sentence changes, its claims have to be checked again, and none of it stays set aside."
    current={Draft { title: desk.story.title, text: desk.story.text }}
    on.save={revise(value)}
    on.close={on.close()}
  />
}
