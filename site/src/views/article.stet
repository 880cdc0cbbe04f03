// The article, with an underline in its verdict's color for each claim.
import ../rules/pieces { Piece }
import ../rules/verdict { Finding }
import ../state/attention
import ../state/desk

pub view ArticlePane() {
  live paragraphs = pieces.paragraphs(desk.story.text, desk.story.facts.map(fact => fact.span))

  <section class="pane" aria-label="Article">
    <div class="scrolling">
      <article>
        <p class="eyebrow">"The article"</p>
        <h2>{desk.story.title}</h2>
        <div id="article">
          for paragraph in @paragraphs key paragraph.span.start {
            <p>
              for piece in paragraph.pieces key piece.span.start {
                if desk.findings.first_where(it => it.fact.span.overlaps(piece.span))
                    is some(finding) {
                  <Underlined piece={piece} finding={finding}/>
                } else {
                  <span>{piece.text}</span>
                }
              }
            </p>
          }
        </div>
      </article>
    </div>
  </section>
}

view Underlined(piece: Piece, finding: Finding) {
  <mark
    class="tone-{finding.verdict.name}"
    class.open={attention.finding?.fact.id == finding.fact.id}
    on.click={attention.open_fact(finding.fact.id)}
  >
    {piece.text}
  </mark>

  // The style sheet draws the number, so that it's no part of a selection's text.
  if piece.span.end == finding.fact.span.end {
    <button
      id="claim-{Int(finding.fact.id)}"
      class="plain claim-number tone-{finding.verdict.name}"
      data-number="{finding.number}"
      aria-label="Claim {finding.number}: {finding.verdict.label}"
      on.click={attention.open_fact(finding.fact.id)}
    ></button>
  }
}
