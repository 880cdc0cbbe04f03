// Copies one claim's excerpts to another.
import ./markup
import ./story { Fact, FactId, Link, LinkId, Story }

// `opposed` counts the excerpts that were left because the claim has them the other way around.
pub type Outcome = copied(added: Size, opposed: Size) | nothing_new(opposed: Size) | gone

pub fn can_give(other: Fact, to: FactId) -> Bool { other.id != to and not other.links.is_empty() }

pub fn copy_excerpts(edit story: Story, from: FactId, to: FactId) -> Outcome {
  giver = copy (story.fact(from) else return :gone)
  at = story.facts.find_where(fact => fact.id == to) else return :gone
  own = copy story.facts[at].links
  fresh = giver.links.filter(link => not own.any(it => it.has_same_excerpt(link)))
  opposed =
    giver.links.count(link => own.any(it => it.has_same_excerpt(link) and it.stance != link.stance))
  if fresh.is_empty() { return :nothing_new(opposed) }

  for link in fresh {
    id = LinkId(markup.new_id(edit story))
    story.facts[at].links.push(Link { ..link, id })
  }

  :copied(fresh.size, opposed)
}
