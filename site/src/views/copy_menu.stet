// Offers the excerpts of the other claims to the open one.
import icons { Icon }
import widgets/menus
import widgets/toasts
import ../rules/copying
import ../rules/verdict { Finding }
import ../rules/wording
import ../state/desk

pub view CopyMenu(finding: Finding) {
  live offered = desk.findings.filter(it => copying.can_give(it.fact, finding.fact.id))

  fn copy_from(giver: Finding) {
    (from, to, number) = (giver.fact.id, finding.fact.id, giver.number)
    outcome = desk.change(story => copying.copy_excerpts(edit story, from, to))
    toasts.show(
      wording.on_copy(desk.story, outcome, number),
      kind: if outcome is :copied(_, _, _) { :success } else { :warning },
      duration: 10s,
    )
  }

  if not @offered.is_empty() {
    <div>
      <menus.Menu class="small" popup_class="copy-menu">
        view label() { <Icon name={icons.copy_plus}/>"Copy excerpts from…" }
        for giver in @offered key giver.fact.id {
          <menus.MenuItem on.click={copy_from(giver)}>
            <strong>"{giver.number} "</strong>
            <span>{giver.fact.span.of_text(desk.story.text)}</span>
          </menus.MenuItem>
        }
      </menus.Menu>
    </div>
  }
}
