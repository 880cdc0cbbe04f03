// How much of the article rests on each source.
import fields
import ./origins { SourceId }
import ./story { Source, Story }
import ./verdict { Finding }

// The numbers are counts of claims.
pub data Reliance {
  id: SourceId,
  name: Text,
  supports: Int,
  origin_of: Int,
  only_origin_of: Int,
  contradicts: Int,
}

pub Reliance is fields.Fields

pub fn on_each_source(story: Story, findings: [Finding]) -> List<Reliance> {
  story.sources.map(source => on_source(source, findings))
}

fn on_source(source: Source, findings: [Finding]) -> Reliance {
  id = source.id
  Reliance {
    id,
    name: source.name,
    supports: findings.count(it => it.fact.supporters().has(id)),
    origin_of: findings.count(it => it.origins.has(id)),
    only_origin_of: findings.count(it => it.origins == [id]),
    contradicts: findings.count(
      it => it.fact.links.any(link => link.source == id and link.stance == :contradicts)
    ),
  }
}

// The claims that have more sources than origins, with the widest gap first.
pub fn overstated(findings: [Finding]) -> List<Finding> {
  findings.filter(it => surplus(it) > 0).sorted_by(it => -surplus(it))
}

fn surplus(finding: Finding) -> Int { finding.fact.supporters().size - finding.origins.size }
