// The article, with an underline in its verdict's color for each claim, and the state of its other
// words.
import icons { Icon }
import ../rules/asides
import ../rules/coverage
import ../rules/markup
import ../rules/runs { Run }
import ../rules/span { Span }
import ../rules/story { FactId }
import ../rules/verdict { Finding }
import ../state/attention { Selection }
import ../state/desk
import ./icon_button { IconButton }
import ./reader { Reader }

pub view ArticlePane() {
  <section class="pane" aria-label="Article" tabindex="-1">
    <header class="pane-bar">
      <p class="eyebrow">"The article"</p>
      <IconButton class="end" label="Edit the article" on.click={attention.open_form(:article)}>
        <Icon name={icons.pencil}/>
      </IconButton>
      <button
        id="next-unchecked"
        class="small"
        disabled={desk.status.passages == 0}
        on.click={attention.select_next_unchecked()}
      >
        "Next unchecked"
      </button>
    </header>
    <Reader
      id="article"
      label="Text of the article"
      text={desk.story.text}
      annotations={desk.story.facts.map(fact => fact.span)}
      skips_annotations
      wanted={attention.wanted}
      on.pick={attention.note_selection(value)}
    >
      view heading() {
        <h2>{desk.story.title}</h2>
        <Key/>
      }

      view content(run) {
        if finding_at(run.span) is some(finding) {
          <Underlined run={run} finding={finding}/>
        } else {
          <NotUnderlined run={run}/>
        }
      }

      view buttons(span) {
        <Reasons span={span}/>
        <UnderlineButton span={span}/>
        <AsideButtons span={span}/>
      }
    </Reader>
  </section>
}

fn finding_at(span: Span) -> Finding? {
  desk.findings.first_where(it => it.fact.span.overlaps(span))
}

view UnderlineButton(span: Span) {
  touched = desk.findings.filter(it => it.fact.span.overlaps(span))

  if touched.first() is some(finding) {
    <span class="muted">"This runs into claim {finding.number}."</span>
    if touched.size == 1 {
      <button on.click={redraw(finding.fact.id, span)}>"Redraw it here"</button>
    }
  } else {
    <button class="primary" on.click={underline(span)}>
      <Icon name={icons.underline}/>"Underline as a claim"
    </button>
  }
}

fn underline(span: Span) {
  if desk.change(story => markup.underline(edit story, span)) is some(id) {
    attention.open_fact(id)
  }
}

fn redraw(id: FactId, span: Span) {
  desk.change(story => markup.redraw(edit story, id, span))
  attention.open_fact(id)
}

view AsideButtons(span: Span) {
  touched = coverage.touching(desk.stretches, span)

  if touched.any(it => it.state == :unchecked) {
    <button on.click={set_aside(span)}>"Nothing to check"</button>
  }
  if touched.any(it => it.state is :set_aside(_)) {
    <button on.click={take_back(span)}>"Make unchecked"</button>
  }
}

fn set_aside(span: Span) {
  outline = desk.outline
  if desk.change(story => asides.set_aside(edit story, outline, span, "")) == :needs_reason {
    attention.open_form(:reason(Selection { text: outline.text, span }))
  } else {
    attention.focus_on_next_step()
  }
}

fn take_back(span: Span) {
  seen = desk.story.text
  desk.change(story => asides.take_back(edit story, seen, span))
  attention.focus_on_next_step()
}

view Reasons(span: Span) {
  reasons = coverage.reasons_in(desk.stretches, span)

  if not reasons.is_empty() {
    <small class="reasons" role="status">"Set aside because: {reasons.join(" · ")}"</small>
  }
}

view NotUnderlined(run: Run) {
  parts = coverage.cut(desk.stretches, run.span)

  if parts.is_empty() { {run.text} }
  for part in parts key part.span.start {
    if part.state == :unchecked {
      <b class="unchecked">{part.span.of_text(desk.story.text)}</b>
    } else {
      <i class="aside" title={part.reason()}>{part.span.of_text(desk.story.text)}</i>
    }
  }
}

view Key() {
  <p class="key">
    <u>"Underlined"</u>
    <i class="aside">"Set aside"</i>
    <b class="unchecked">"Unchecked"</b>
  </p>
}

view Underlined(run: Run, finding: Finding) {
  <mark
    role="presentation"
    class="tone-{finding.verdict.name}"
    class.open={attention.finding?.fact.id == finding.fact.id}
    on.click={attention.open_fact(finding.fact.id)}
  >
    {run.text}
  </mark>

  // The style sheet draws the number, so that it's no part of a selection's text.
  if run.span.end == finding.fact.span.end {
    <span class="unbroken">
      <button
        id="claim-{Int(finding.fact.id)}"
        class="plain claim-number tone-{finding.verdict.name}"
        data-number="{finding.number}"
        aria-label="Claim {finding.number}: {finding.verdict.label}"
        on.click={attention.open_fact(finding.fact.id)}
      ></button>
    </span>
  }
}
