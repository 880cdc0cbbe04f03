// Reads and writes a story as JSON, for the browser's storage and for files.
import json
import ./markup
import ./story { Fact, Story, are_apart }

pub fn encode(story: Story) -> Text { json.encode(story) }

// The text may have been damaged or written by hand, so this checks all that the page relies on.
pub fn decode(text: Str) -> Story? {
  claim if result is some(opened) { are_apart(opened.facts) }
  claim if result is some(opened) {
    every fact in opened.facts { has_its_excerpts(opened, fact) }
  }

  story = try json.try_decode<Story>(text)
  if is_sound(story) { story } else { none }
}

pub spec fn has_its_excerpts(story: Story, fact: Fact) -> Bool {
  every link in fact.links { story.cited_words(link) is not none }
}

fn is_sound(story: Story) -> Bool {
  claim if result { are_apart(story.facts) }
  claim if result {
    every fact in story.facts { has_its_excerpts(story, fact) }
  }

  for i in 1..story.facts.size {
    invariant every later in 0..min(i, story.facts.size) {
      every earlier in 0..later {
        story.facts[earlier].span.end <= story.facts[later].span.start
      }
    }

    if story.facts[i - 1].span.end > story.facts[i].span.start { return false }
  }

  has_unique_ids(story)
    and story.sources.all(source => markup.is_possible(story, source.id, source.provenance))
    and story.facts.all(fact => is_sound_fact(story, fact))
    and story.asides.all(aside => aside.span.fits(story.text))
}

fn has_unique_ids(story: Story) -> Bool {
  ids = story.sources.map(source => Int(source.id))
    + story.facts.map(fact => Int(fact.id))
    + story.facts.flat_map(fact => fact.links.map(link => Int(link.id)))
  Set.of(ids).size == ids.size and ids.all(id => id < story.next_id)
}

fn is_sound_fact(story: Story, fact: Fact) -> Bool {
  claim if result { has_its_excerpts(story, fact) }

  fact.span.fits(story.text)
    and fact.links.all(
      link => story.source(link.source) is some(source) and link.span.fits(source.text)
    )
    and fact.provenances.all((id, provenance) => markup.is_possible(story, id, provenance))
}
