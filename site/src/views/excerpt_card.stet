// One excerpt that's linked to the open claim.
import icons { Icon }
import ../rules/markup
import ../rules/prose
import ../rules/story { Fact, FactId, Link, LinkId, Provenance, Source, Stance, is_answer }
import ../state/attention
import ../state/desk
import ./icon_button { IconButton }
import ./source_parts { KindIcon, ProvenanceSelect }

pub view ExcerptCard(fact: Fact, link: Link) {
  source = desk.story.source(link.source) else return
  is_support = link.stance == :supports

  <article class="excerpt slip tone-{link.stance.name}">
    <header>
      <KindIcon kind={source.kind}/>
      <button class="link" on.click={attention.show_passage(link.source, link.span)}>
        {source.name}
      </button>
      <IconButton
        label={if is_support { "Change to a contradiction" } else { "Change to support" }}
        on.click={set_stance(link.id, if is_support { :contradicts } else { :supports })}
      >
        <Icon name={icons.arrow_left_right}/>
      </IconButton>
      <IconButton label="Unlink" on.click={unlink(link.id)}>
        <Icon name={icons.x}/>
      </IconButton>
    </header>
    <blockquote>{desk.story.excerpt(link)}</blockquote>
    if is_support {
      <HowItKnows fact={fact} source={source}/>
    } else {
      <Answer fact={fact.id} link={link}/>
    }
  </article>
}

fn set_stance(id: LinkId, stance: Stance) {
  desk.change(story => markup.set_stance(edit story, id, stance))
}

fn unlink(id: LinkId) { desk.change(story => markup.unlink(edit story, id)) }

view HowItKnows(fact: Fact, source: Source) {
  fn choose(provenance: Provenance) {
    (fact_id, id) = (fact.id, source.id)
    desk.change(story => markup.override_provenance(edit story, fact_id, id, provenance))
  }

  <ProvenanceSelect
    source={source.id}
    provenance={source.provenance_in(fact.provenances)}
    label="How {source.name} knows this"
    on.choose={choose(value)}
  />
}

// An answer only counts once it's recorded, so that half a sentence can't clear a claim.
view Answer(fact: FactId, link: Link) {
  live draft = attention.answer_draft(fact, link)

  fn record(text: Str) {
    id = link.id
    desk.change(story => markup.answer(edit story, id, text))
  }

  fn reopen() {
    attention.draft_answer(fact, link, link.answer)
    record("")
  }

  if link.is_unanswered() {
    <form on.submit={record(prose.tidied(@draft))}>
      if not link.answer.is_empty() { <p class="answer muted">"Saved earlier: “{link.answer}”"</p> }
      <textarea
        aria-label="Answer"
        placeholder="If the claim stands anyway, say why."
        value={@draft}
        on.input={attention.draft_answer(fact, link, value)}
      ></textarea>
      if not is_answer(@draft) and not (@draft.is_empty() and link.answer.is_empty()) {
        <p class="alert warning" role="alert">"An answer needs at least one letter or digit."</p>
      }
      <button class="small" disabled={not is_answer(@draft)}>"Record the answer"</button>
    </form>
  } else {
    <p class="answer">
      <strong>"Answered: "</strong>
      "{link.answer} "
      <button class="link" on.click={reopen()}>"Reopen"</button>
    </p>
  }
}
