// The article, with an underline in its verdict's color for each claim.
import icons { Icon }
import ../rules/markup
import ../rules/pieces { Piece }
import ../rules/revision
import ../rules/span { Span }
import ../rules/verdict { Finding }
import ../state/attention
import ../state/desk
import ./article_form { ReviseArticle }
import ./icon_button { IconButton }
import ./reader { Reader }
import ../rules/story { FactId }

pub view ArticlePane() {
  <section class="pane" aria-label="Article" tabindex="-1">
    <header class="pane-bar">
      <p class="eyebrow">"The article"</p>
      <IconButton class="end" label="Edit the article" on.click={attention.open_form(:article)}>
        <Icon name={icons.pencil}/>
      </IconButton>
    </header>
    <Reader
      id="article"
      label="Text of the article"
      text={desk.story.text}
      marks={desk.story.facts.map(fact => fact.span)}
      skips_marks
    >
      view heading() {
        <h2>{desk.story.title}</h2>
      }

      view piece(run) {
        if finding_at(run.span) is some(finding) {
          <Underlined piece={run} finding={finding}/>
        } else {
          {run.text}
        }
      }

      view buttons(span) { <UnderlineButton span={span}/> }
    </Reader>
  </section>
}

fn finding_at(span: Span) -> Finding? {
  desk.findings.first_where(it => it.fact.span.overlaps(span))
}

view UnderlineButton(span: Span) {
  touched = desk.findings.filter(it => it.fact.span.overlaps(span))

  if touched.first() is some(finding) {
    <span class="muted">"This runs into claim {finding.number}."</span>
    if touched.size == 1 {
      <button on.click={redraw(finding.fact.id, span)}>"Redraw it here"</button>
    }
  } else {
    <button class="primary" on.click={underline(span)}>
      <Icon name={icons.underline}/>"Underline as a claim"
    </button>
  }
}

fn underline(span: Span) {
  if desk.change(story => markup.underline(edit story, span)) is some(id) {
    attention.open_fact(id)
  }
}

fn redraw(id: FactId, span: Span) {
  desk.change(story => revision.redraw(edit story, id, span))
  attention.open_fact(id)
}

view Underlined(piece: Piece, finding: Finding) {
  <mark
    role="presentation"
    class="tone-{finding.verdict.name}"
    class.open={attention.finding?.fact.id == finding.fact.id}
    on.click={attention.open_fact(finding.fact.id)}
  >
    {piece.text}
  </mark>

  // The style sheet draws the number, so that it's no part of a selection's text.
  if piece.span.end == finding.fact.span.end {
    <span class="unbroken">
      <button
        id="claim-{Int(finding.fact.id)}"
        class="plain claim-number tone-{finding.verdict.name}"
        data-number="{finding.number}"
        aria-label="Claim {finding.number}: {finding.verdict.label}"
        on.click={attention.open_fact(finding.fact.id)}
      ></button>
    </span>
  }
}
