// Reads and writes a story as JSON, for the browser's storage and for files.
import json
import ./markup
import ./story { Fact, Story }

pub fn encode(story: Story) -> Text { json.encode(story) }

// The text may have been damaged or written by hand, so this checks all that the page relies on.
pub fn decode(text: Str) -> Story? {
  story = try json.try_decode<Story>(text)
  if is_sound(story) { story } else { none }
}

fn is_sound(story: Story) -> Bool {
  for i in 1..story.facts.size {
    if story.facts[i - 1].span.end > story.facts[i].span.start { return false }
  }

  has_unique_ids(story)
    and story.sources.all(source => markup.is_possible(story, source.id, source.provenance))
    and story.facts.all(fact => is_sound_fact(story, fact))
}

fn has_unique_ids(story: Story) -> Bool {
  ids = story.sources.map(source => Int(source.id))
    + story.facts.map(fact => Int(fact.id))
    + story.facts.flat_map(fact => fact.links.map(link => Int(link.id)))
  Set.of(ids).size == ids.size and ids.all(id => id < story.next_id)
}

fn is_sound_fact(story: Story, fact: Fact) -> Bool {
  fact.span.fits(story.text)
    and fact.links.all(
      link => story.source(link.source) is some(source) and link.span.fits(source.text)
    )
    and fact.provenances.all((id, provenance) => markup.is_possible(story, id, provenance))
}
