// Asks why risky words have nothing to check.
import ../rules/asides
import ../rules/coverage
import ../rules/outline { Outline }
import ../rules/prose
import ../state/attention { Selection }
import ../state/desk
import ./form_dialog { FormDialog }

pub view ReasonForm(selection: Selection, on.close) {
  var reason = ""
  var problem = ""

  live outline = Outline(selection.text)
  live risky =
    coverage.needing_reason(coverage.annotations_of(desk.story), @outline, selection.span)

  fn save() {
    (seen, span, given) = (@outline, selection.span, prose.tidied(@reason))
    match desk.change(story => asides.set_aside(edit story, seen, span, given)) {
      :done => {
        on.close()
        attention.focus_on_next_step()
      }
      :needs_reason => @problem = "A reason needs at least one letter or digit."
      :outdated => @problem = "The article has been changed in another tab. Select the words again."
    }
  }

  <FormDialog
    title="Why is there nothing to check?"
    accept="Set aside"
    has_changes={not @reason.is_empty()}
    is_stale={false}
    problem={@problem}
    on.save={save()}
    on.close={on.close()}
  >
    <p>"These words have a digit or are in a quotation, so they need a reason."</p>
    <ul class="risky">
      for span in @risky key span.start { <li>{span.of_text(selection.text)}</li> }
    </ul>
    <label>"Reason" <input autofocus value={edit @reason}/></label>
    <small class="muted">"The query sheet will show it."</small>
  </FormDialog>
}
