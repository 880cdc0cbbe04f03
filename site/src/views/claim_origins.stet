// Where the open claim's support comes from.
import ../rules/echoes { Echo }
import ../rules/markup
import ../rules/origins { SourceId }
import ../rules/story { FactId, Provenance }
import ../rules/verdict { Finding }
import ../rules/wording
import ../state/desk
import ./family_tree { Families }

live concordances = echoes.concordances(desk.sources)

pub view ClaimOrigins(finding: Finding) {
  // These are separate so that the sources aren't compared again at each key of the claim's note.
  live supporting = finding.fact.supporting()
  live repeats = desk.story.repeats(finding.fact.provenances)
  live found = echoes.find(@concordances, @repeats, @supporting)

  <section class="slip origins">
    <h3>{wording.tally(finding)} <small>" Needs {finding.fact.origins_needed()}"</small></h3>
    if finding.fact.supporters().is_empty() {
      <p class="muted">
        "Nothing supports this yet. Open a source, and select a passage that does."
      </p>
    } else {
      <Families fact={finding.fact}/>
    }
    for echo in @found key (echo.first, echo.second) {
      <EchoWarning fact={finding.fact.id} echo={echo}/>
    }
    <label>
      <input
        type="checkbox"
        checked={finding.fact.is_one_origin_enough}
        on.change={set_enough(finding.fact.id, checked)}
      />
      "One is enough: it’s the speaker or the record itself"
    </label>
    if finding.fact.provenances.size > 0 {
      <details>
        <summary>"Recorded for this claim only ({finding.fact.provenances.size})"</summary>
        for source, provenance in finding.fact.provenances {
          <OwnProvenance fact={finding.fact.id} source={source} provenance={provenance}/>
        }
      </details>
    }
  </section>
}

fn set_enough(id: FactId, is_enough: Bool) {
  desk.change(story => markup.set_one_origin_enough(edit story, id, is_enough))
}

view EchoWarning(fact: FactId, echo: Echo) {
  (first, second) = (desk.story.name_of(echo.first), desk.story.name_of(echo.second))

  <div class="echo tone-thin">
    <p>
      "{first} and {second} share {echo.shared_words} words in a row. Is one repeating the other?"
    </p>
    <button class="link" on.click={override(fact, echo.second, :repeats(echo.first))}>
      "{second} repeats {first}"
    </button>
    <button class="link" on.click={override(fact, echo.first, :repeats(echo.second))}>
      "{first} repeats {second}"
    </button>
  </div>
}

fn override(fact: FactId, source: SourceId, provenance: Provenance) {
  desk.change(story => markup.override_provenance(edit story, fact, source, provenance))
}

view OwnProvenance(fact: FactId, source: SourceId, provenance: Provenance) {
  <p class="override" role="group">
    <span>{wording.knowing(desk.story, source, provenance)}</span>
    <button class="link" on.click={make_usual(fact, source, provenance)}>"Make it usual"</button>
    <button class="link" on.click={forget(fact, source)}>"Forget"</button>
  </p>
}

fn make_usual(fact: FactId, source: SourceId, provenance: Provenance) {
  desk.change(story => {
    markup.set_provenance(edit story, source, provenance)
    markup.override_provenance(edit story, fact, source, provenance)
  })
}

fn forget(fact: FactId, source: SourceId) {
  usual = desk.story.source(source)?.provenance else return
  override(fact, source, usual)
}
