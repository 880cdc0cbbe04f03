// Puts findings into sentences.
import ./verdict { Finding }

pub fn tally(finding: Finding) -> Text {
  sources = finding.fact.supporters().size.with_noun("source", "sources")
  "{sources}, {finding.origins.size.with_noun("independent origin", "independent origins")}"
}
