// A claim's quotations, with the source's words under their own.
import ../rules/comparison { Comparison }
import ../rules/markup
import ../rules/story { Fact, Scope }
import ../rules/verdict { Finding, QuoteResult }
import ../rules/wording
import ../state/attention
import ../state/desk

pub view QuoteChecks(finding: Finding) {
  <section>
    <ScopeChoice finding={finding} id="compare"/>
    if finding.is_partial {
      <p class="alert warning">{wording.partly_compared()}</p>
    }
    for i, quote in finding.quotes key i { <QuoteCheck fact={finding.fact} quote={quote}/> }
  </section>
}

// Most claims have no quotation, so there the choice is folded away.
pub view NothingCompared(finding: Finding) {
  <details>
    <summary id="compare">"No quoted words are underlined, so nothing is compared."</summary>
    <ScopeChoice finding={finding}/>
  </details>
}

view ScopeChoice(finding: Finding, ...select) {
  fn choose(scope: Scope) {
    (id, was_quiet) = (finding.fact.id, finding.quotes.is_empty())
    desk.change(story => markup.set_scope(edit story, id, scope))

    // The choice may have moved to the panel's other end, and the focus goes with it.
    if attention.finding?.quotes.is_empty() != was_quiet { Window.focus("compare") }
  }

  <label>
    <span class="eyebrow">"Compare word by word"</span>
    <select value={finding.fact.scope} on.change={choose(value)} ...>
      for scope in Scope.all { <option value={scope.name}>{scope.label}</option> }
    </select>
  </label>
}

view QuoteCheck(fact: Fact, quote: QuoteResult) {
  <section class="slip quote-check">
    if quote.passes {
      <h3 class="tone-cleared">"The quotation matches"</h3>
    } else if fact.supporters().is_empty() {
      <h3 class="tone-unconfirmed">"The quotation has no source yet"</h3>
    } else {
      <h3 class="tone-misquoted">"The quotation doesn’t match"</h3>
    }
    if comparison.nearest(desk.story, fact, quote.text) is some(compared) {
      <WordByWord compared={compared}/>
    } else {
      <p class="muted">"Link the passage where “{quote.text}” was said."</p>
    }
  </section>
}

view WordByWord(compared: Comparison) {
  <ol>
    for i, column in compared.columns key i {
      <li class="word-{column.kind.name}">
        <span>
          if column.kind == :cut { "…" } else { {or_dash(column.quoted)} }
        </span>
        <span aria-hidden={column.kind == :same}>{or_dash(column.said)}</span>
      </li>
    }
  </ol>
  <small class="muted">
    "The article is above, and {desk.story.name_of(compared.source)} below."
    if compared.count(:cut) > 0 { " Make sure that the cut leaves the meaning as it was." }
  </small>
}

fn or_dash(words: Str) -> Str {
  if words.is_empty() { "—" } else { words }
}
