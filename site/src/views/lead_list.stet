// Search results, or else the passages that look as if they bear on the open claim.
import ../rules/leads { Passage }
import ../rules/story { Fact }
import ../state/attention
import ../state/desk
import ./source_parts { LinkButtons }

const most_results = 30
const most_suggestions = 3

// These are separate so that the sources are only read again when one of them changes.
live sources = desk.story.sources
live passages = leads.passages(@sources)

pub view SearchResults(typed: Str) {
  live found = leads.search(@passages, typed)

  <h3 class="eyebrow" role="status">
    if @found.size > most_results { "The first {most_results} of " }
    {@found.size.with_noun("passage", "passages")}
  </h3>
  <Leads found={@found[..min(@found.size, most_results)]}/>
}

pub view Suggestions(fact: Fact) {
  live wording = fact.span.of_text(desk.story.text)
  live links = fact.links
  live found = leads.likely(@passages, @wording, @links)

  if not @found.is_empty() {
    <h3 class="eyebrow">"Worth a look for this claim"</h3>
    <Leads found={@found[..min(@found.size, most_suggestions)]}/>
  }
}

view Leads(found: [Passage]) {
  for passage in found key (passage.source, passage.span.start) {
    <article class="slip lead">
      <div>
        <button class="link" on.click={attention.show_passage(passage.source, passage.span)}>
          {desk.story.name_of(passage.source)}
        </button>
      </div>
      <blockquote>{passage.text}</blockquote>
      if attention.finding is some(finding) {
        <div class="row">
          <LinkButtons finding={finding} source={passage.source} span={passage.span}/>
        </div>
      }
    </article>
  }
}
