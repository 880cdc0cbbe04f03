// Search results, or else the passages that look as if they bear on the open claim.
import ../rules/leads { Lead }
import ../rules/story { Fact }
import ../state/attention
import ../state/desk
import ./source_parts { LinkButtons }

const most_results = 30
const most_suggestions = 3

live all_leads = leads.in_sources(desk.sources)

pub view SearchResults(typed: Str) {
  live found = leads.search(@all_leads, typed)

  <h3 class="eyebrow" role="status">
    if @found.size > most_results { "The first {most_results} of " }
    {@found.size.with_noun("passage", "passages")}
  </h3>
  <Leads found={@found[..min(@found.size, most_results)]}/>
}

pub view Suggestions(fact: Fact) {
  live wording = fact.span.of_text(desk.story.text)
  live links = fact.links
  live found = leads.likely(@all_leads, @wording, @links)

  if not @found.is_empty() {
    <h3 class="eyebrow">"Worth a look for this claim"</h3>
    <Leads found={@found[..min(@found.size, most_suggestions)]}/>
  }
}

view Leads(found: [Lead]) {
  for lead in found key (lead.source, lead.span.start) {
    <article class="slip lead">
      <div>
        <button class="link" on.click={attention.show_passage(lead.source, lead.span)}>
          {desk.story.name_of(lead.source)}
        </button>
      </div>
      <blockquote>{lead.text}</blockquote>
      if attention.finding is some(finding) {
        <div class="row">
          <LinkButtons finding={finding} source={lead.source} span={lead.span}/>
        </div>
      }
    </article>
  }
}
