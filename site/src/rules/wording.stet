// Puts findings into sentences.
import ./copying { Outcome }
import ./origins { SourceId }
import ./story { Provenance, Story }
import ./verdict { Finding }

pub fn partly_compared(which: Str = "quotation") -> Text {
  "Only part of the {which} was compared. Its words outside the underline weren’t."
}

// Such as "A, B and C".
fn names(story: Story, sources: [SourceId]) -> Text {
  all: List<Text> = sources.map(id => story.name_of(id))
  if all.size <= 1 { return all.join("") }
  "{all[..all.size - 1].join(", ")} and {all[all.size - 1]}"
}

pub fn tally(finding: Finding) -> Text {
  sources = finding.fact.supporters().size.with_noun("source", "sources")
  "{sources}, {finding.origins.size.with_noun("independent origin", "independent origins")}"
}

// Where a claim's support comes from.
pub fn support(story: Story, finding: Finding) -> Text {
  cited = finding.fact.supporters()
  if cited.is_empty() { return "Nothing supports this yet." }
  repeats = story.repeats(finding.fact.provenances)
  var sentences = List<Text>()
  firsthand = cited.filter(source => not repeats.has(source))
  if not firsthand.is_empty() {
    sentences.push("It comes firsthand from {names(story, firsthand)}.")
  }

  var trails = Map<SourceId?, List<SourceId>>()
  for source in cited.filter(it => repeats.has(it)) {
    trails.get_or_insert(origins.origin(repeats, source), []).push(source)
  }

  for end, repeaters in trails {
    sentences.push("The trail from {names(story, repeaters)} {destination(story, end)}.")
  }

  sentences.join(" ")
}

fn destination(story: Story, end: SourceId?) -> Text {
  source = end else return "goes in a circle, and never reaches anyone who knows"
  "only leads back to {story.name_of(source)}"
}

// Such as "Coast Radio repeats Tern Courier."
pub fn knowing(story: Story, source: SourceId, provenance: Provenance) -> Text {
  :repeats(other) = provenance else return "{story.name_of(source)} knows firsthand."
  "{story.name_of(source)} repeats {story.name_of(other)}."
}

// What came of copying the excerpts of the claim that has this number.
pub fn on_copy(story: Story, outcome: Outcome, number: Int) -> Text {
  match outcome {
    :copied(added, opposed, brought) => {
      sentences = brought.map((source, provenance) => knowing(story, source, provenance))
      also = if sentences.is_empty() {
        ""
      } else {
        " Now recorded for this claim too: {sentences.join(" ")}"
      }

      "Added {added.with_noun("excerpt", "excerpts")} from claim {number}.{also}{on_opposed(opposed)}"
    }
    :nothing_new(opposed) =>
      "Nothing is new. This claim already has every excerpt of claim {number}.{on_opposed(opposed)}"
    :disputed(source) => "Nothing was copied, since this claim and claim {number} disagree on how {story.name_of(source)} knows. Make them agree, and copy again."
    :gone => "Nothing was copied, since one of the two claims has been removed in another tab."
  }
}

fn on_opposed(count: Size) -> Text {
  if count == 0 { return "" }
  " Left as {if count == 1 { "it was" } else { "they were" }}: {count.with_noun("excerpt", "excerpts")} that one claim has as support and the other as a contradiction."
}
