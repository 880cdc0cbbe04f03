// The open claim, and all that it rests on.
import icons { Icon }
import widgets/toasts
import ../rules/markup
import ../rules/story { FactId, Stance }
import ../rules/verdict { Finding }
import ../state/attention
import ../state/desk
import ./icon_button { IconButton }
import ./claim_origins { ClaimOrigins }
import ./copy_menu { CopyMenu }
import ./quote_check { NothingCompared, QuoteChecks }
import ./excerpt_card { ExcerptCard }

pub view ClaimPanel(finding: Finding) {
  <ClaimBar finding={finding}/>
  <div class="scrolling claim" key={finding.fact.id}>
    <section>
      <h2>
        "Claim {finding.number} "
        <span class="badge tone-{finding.verdict.name}" role="status">{finding.verdict.label}</span>
      </h2>
      <p class="wording">{finding.fact.span.of_text(desk.story.text)}</p>
      <CopyMenu finding={finding}/>
    </section>
    if finding.fact.earlier_wording is some(earlier) {
      <Reworded id={finding.fact.id} earlier={earlier}/>
    }
    <Excerpts finding={finding} stance={:contradicts} title="Contradicted by"/>
    if not finding.quotes.is_empty() { <QuoteChecks finding={finding}/> }
    <ClaimOrigins finding={finding}/>
    <Excerpts finding={finding} stance={:supports} title="Supported by"/>
    if finding.quotes.is_empty() { <NothingCompared finding={finding}/> }
    <label>
      <span class="eyebrow">"Your note to the writer"</span>
      <textarea
        value={finding.fact.note}
        on.input={desk.type_note(finding.fact.id, value)}
      ></textarea>
    </label>
  </div>
}

view ClaimBar(finding: Finding) {
  fn open_number(number: Int) {
    if desk.findings.get(number - 1) is some(other) { attention.open_fact(other.fact.id) }
  }

  fn remove() {
    id = finding.fact.id
    desk.change(story => markup.remove_fact(edit story, id))
    toasts.show("The underline is gone. Undo brings it back.")
  }

  <header class="pane-bar">
    <button class="ghost small" on.click={attention.close_fact()}>
      <Icon name={icons.arrow_left}/>"All claims"
    </button>
    <IconButton
      class="end"
      label="Previous claim"
      disabled={finding.number == 1}
      on.click={open_number(finding.number - 1)}
    >
      <Icon name={icons.chevron_up}/>
    </IconButton>
    <IconButton
      label="Next claim"
      disabled={finding.number == desk.findings.size}
      on.click={open_number(finding.number + 1)}
    >
      <Icon name={icons.chevron_down}/>
    </IconButton>
    <IconButton label="Remove this underline" on.click={remove()}>
      <Icon name={icons.eraser}/>
    </IconButton>
  </header>
}

view Excerpts(finding: Finding, stance: Stance, title: Str) {
  links = finding.fact.links.filter(link => link.stance == stance)

  if not links.is_empty() {
    <section>
      <h3 class="eyebrow">{title}</h3>
      for link in links { <ExcerptCard fact={finding.fact} link={link}/> }
    </section>
  }
}

view Reworded(id: FactId, earlier: Str) {
  <section class="slip reworded tone-reworded">
    <strong>"When this was checked, it read:"</strong>
    <blockquote>{earlier}</blockquote>
    <button class="small toned" on.click={accept_wording(id)}>
      "I’ve checked the new wording"
    </button>
  </section>
}

fn accept_wording(id: FactId) { desk.change(story => markup.accept_wording(edit story, id)) }
