// The list of sources, and the one that's open for reading.
import icons { Icon }
import widgets/toasts
import ../rules/markup
import ../rules/runs { Run }
import ../rules/story { Link, Provenance, Source }
import ../state/attention
import ../state/desk
import ./icon_button { IconButton }
import ./lead_list { SearchResults, Suggestions }
import ./reader { Reader }
import ./source_parts { KindIcon, LinkButtons, ProvenanceSelect }

pub view SourcePane() {
  <section class="pane" aria-label="Sources" tabindex="-1">
    if attention.source is some(source) {
      <OpenSource key={source.id} source={source}/>
    } else {
      <Shelf/>
    }
  </section>
}

view Shelf() {
  <header class="pane-bar">
    <h2 class="eyebrow">"The sources"</h2>
    <button class="small end" on.click={attention.open_form(:new_source)}>
      <Icon name={icons.plus}/>"Add a source"
    </button>
  </header>
  <div class="scrolling shelf">
    if desk.story.sources.is_empty() {
      <p class="empty">"Paste in the interviews, notes and documents that the article rests on."</p>
    } else {
      <input
        type="search"
        aria-label="Search the sources"
        placeholder="Search the sources"
        value={attention.search}
        on.input={attention.search_for(value)}
      />
      if attention.search.is_blank() {
        if attention.finding is some(finding) { <Suggestions fact={finding.fact}/> }
        <SourceList/>
      } else {
        <SearchResults typed={attention.search}/>
      }
    }
  </div>
}

view SourceList() {
  <ul>
    for source in desk.story.sources {
      <li>
        <button
          class="plain"
          aria-label="Read {source.name}"
          on.click={attention.open_source(source.id)}
        >
          <KindIcon kind={source.kind}/>
          <strong>{source.name}</strong>
          <small class="muted">
            {source.kind.label}
            if source.provenance is :repeats(other) { " · repeats {desk.story.name_of(other)}" }
          </small>
        </button>
      </li>
    }
  </ul>
}

view OpenSource(source: Source) {
  live links = (attention.finding?.fact.links else []).filter(link => link.source == source.id)

  fn remove() {
    id = source.id
    if not desk.change(story => markup.remove_source(edit story, id)) {
      toasts.show("A source can’t be removed while a claim cites it, or another source repeats it.")
    }
  }

  fn set_provenance(provenance: Provenance) {
    id = source.id
    desk.change(story => markup.set_provenance(edit story, id, provenance))
  }

  <header class="pane-bar">
    <button class="ghost small" on.click={attention.close_source()}>
      <Icon name={icons.arrow_left}/>"All sources"
    </button>
    <IconButton
      class="end"
      label="Edit the source"
      on.click={attention.open_form(:source(source.id))}
    >
      <Icon name={icons.pencil}/>
    </IconButton>
    <IconButton label="Remove the source" on.click={remove()}>
      <Icon name={icons.trash}/>
    </IconButton>
  </header>
  <Reader
    id="source"
    label="Text of the source"
    text={source.text}
    annotations={@links.map(link => link.span)}
  >
    view heading() {
      <div class="heading">
        <p class="eyebrow">{source.kind.label}</p>
        <h2>{source.name}</h2>
        <ProvenanceSelect
          source={source.id}
          provenance={source.provenance}
          label="How this source usually knows"
          on.choose={set_provenance(value)}
        />
        <small class="muted">
          if source.text.is_empty() {
            "This source has no text, but others can be marked as repeating it."
          } else {
            "Click a sentence, or drag across a passage, to link it to a claim."
          }
        </small>
      </div>
    }

    view content(run) { <Highlighted run={run} links={@links}/> }

    view buttons(span) {
      if attention.finding is some(finding) {
        <LinkButtons finding={finding} source={source.id} span={span}/>
      } else {
        <span class="muted">"Open the claim that this bears on."</span>
      }
    }
  </Reader>
}

view Highlighted(run: Run, links: [Link]) {
  stances = links.filter(link => link.span.overlaps(run.span)).map(link => link.stance)

  if stances.is_empty() {
    <span class.sought={attention.sought is some(span) and span.overlaps(run.span)}>
      {run.text}
    </span>
  } else {
    <mark class={if stances.has(:contradicts) { "tone-contradicts" } else { "tone-supports" }}>
      {run.text}
    </mark>
  }
}
