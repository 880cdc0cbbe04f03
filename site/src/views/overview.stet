// How the check is going, which shows while no claim is open.
import ../rules/coverage
import ../rules/reliance
import ../rules/span { Span }
import ../rules/verdict
import ../state/attention
import ../state/desk
import ./family_tree { Families }
import ./status_line { StatusLine }

pub view Overview() {
  live cleared = desk.findings.count(it => it.verdict == :cleared)

  <header class="pane-bar"><p class="eyebrow">"The claims"</p></header>
  <div class="scrolling overview">
    if desk.is_untouched_example { <Welcome/> }
    <StatusLine/>
    if desk.findings.is_empty() {
      <h2>"Nothing is underlined yet"</h2>
      <p class="muted">
        "Click a sentence in the article, or drag across some words, and underline it as a claim."
      </p>
    } else {
      <h2>"{@cleared} of {desk.findings.size} cleared"</h2>
      <div class="progress" aria-hidden="true">
        for finding in verdict.by_urgency(desk.findings) key finding.number {
          <span class="tone-{finding.verdict.name}"></span>
        }
      </div>
      <p class="muted">
        "Open a claim to see what it rests on. To add one, click a sentence in the article or drag across some words."
      </p>
      <ul>
        for finding in verdict.by_urgency(desk.findings) key finding.number {
          <li>
            <button
              class="plain tone-{finding.verdict.name}"
              on.click={attention.open_fact(finding.fact.id)}
            >
              <strong>"{finding.number} · {finding.verdict.label}"</strong>
              <span>{finding.fact.span.of_text(desk.story.text)}</span>
            </button>
          </li>
        }
      </ul>
    }
    <Passages/>
  </div>
}

view Passages() {
  live passages = coverage.unchecked_passages(desk.stretches)

  fn choose(span: Span) {
    attention.select_passage(span)
    Window.focus("article")
  }

  if not @passages.is_empty() {
    <h3 class="unchecked">"Unchecked passages"</h3>
    <ul class="passages">
      for passage in @passages key passage.span.start {
        <li>
          <button class="plain" class.tone-thin={passage.is_risky} on.click={choose(passage.span)}>
            if passage.is_risky { <small>"Has a digit or quoted words"</small> }
            <span>{passage.span.of_text(desk.story.text)}</span>
          </button>
        </li>
      }
    </ul>
  }
}

view Welcome() {
  shown = reliance.overstated(desk.findings).first() else return

  <aside class="slip welcome">
    <h3>"Four sources agree. How many of them know?"</h3>
    <Families fact={shown.fact}/>
    <p>
      "In this made-up article, claim {shown.number} is one press release, repeated. Look around, or choose New article to check your own."
    </p>
  </aside>
}
