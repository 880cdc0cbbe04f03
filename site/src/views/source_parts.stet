// Small parts that show or change a source, wherever one appears.
import icons { Icon }
import widgets/toasts
import ../rules/markup
import ../rules/origins { SourceId }
import ../rules/span { Span }
import ../rules/story { Provenance, SourceKind, Stance }
import ../rules/verdict { Finding }
import ../state/attention
import ../state/desk

pub view KindIcon(kind: SourceKind) {
  match kind {
    :interview => <Icon name={icons.mic}/>
    :document => <Icon name={icons.file_text}/>
    :news => <Icon name={icons.newspaper}/>
    :notes => <Icon name={icons.notebook_pen}/>
  }
}

pub view ProvenanceSelect(
  source: SourceId,
  provenance: Provenance,
  label: Str,
  on.choose: Provenance,
) {
  <select
    aria-label={label}
    value={if provenance is :repeats(other) { "{Int(other)}" } else { "firsthand" }}
    on.change={on.choose(
      if value.to_int() is some(id) { :repeats(SourceId(id)) } else { :firsthand }
    )}
  >
    <option value="firsthand">"Knows firsthand"</option>
    for other in desk.story.sources {
      if other.id != source {
        <option value="{Int(other.id)}">"Repeats {other.name}"</option>
      }
    }
  </select>
}

pub view LinkButtons(finding: Finding, source: SourceId, span: Span) {
  fn link(stance: Stance) {
    (fact, cited, excerpt) = (finding.fact.id, source, span)
    if desk.change(story => markup.link(edit story, fact, cited, excerpt, stance)) is none {
      toasts.show("That passage is already linked to claim {finding.number}.")
    }

    attention.show_part(:claims)
  }

  <button class="small toned tone-supports" on.click={link(:supports)}>
    "Supports claim {finding.number}"
  </button>
  <button class="small toned tone-contradicts" on.click={link(:contradicts)}>
    "Contradicts it"
  </button>
}
