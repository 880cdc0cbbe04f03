// A story is an article, its sources, and all that the checker has recorded about them.
import json { Json }
import ./origins { Repeats, SourceId }
import ./span { Span }
import ./words { has_letter_or_digit }

pub type FactId = distinct Int
pub type LinkId = distinct Int

pub table SourceKind | label: Str {
  interview          | "Interview"
  document           | "Document"
  news               | "News report"
  notes              | "Notes"
}

// How a source knows what it says.
pub type Provenance = firsthand | repeats(SourceId)

// A claim's own record of who repeats whom. A witness to one thing may only have heard about
// another, so this outranks each source's usual provenance.
pub type Provenances = Map<SourceId, Provenance>

pub data Source {
  key id: SourceId,
  name: Text,
  kind: SourceKind,
  text: Text,
  provenance: Provenance = :firsthand,
}

pub type Stance = supports | contradicts

// Ties a claim to an excerpt. `answer` says why the claim stands despite a contradiction.
pub data Link { key id: LinkId, source: SourceId, span: Span, stance: Stance, answer: Text = "" }

// Which words of a claim are compared as a quotation. The marks are only a guess, so the checker
// has a choice, but can't turn the comparison off.
pub table Scope   | label: Str {
  whole_quotation | "The whole quotation"
  quoted_words    | "Only the underlined quoted words"
  all_words       | "All the underlined words"
}

// An underlined claim. The code calls it a fact, because `claim` is one of Stet's own words.
pub data Fact {
  key id: FactId,
  span: Span,
  links: List<Link> = [],
  provenances: Provenances = Map(),
  is_one_origin_enough: Bool = false,
  scope: Scope = :whole_quotation,
  note: Text = "",
  // What the claim read when it was checked, if an edit, a copy or a redrawing has made it
  // Reworded.
  earlier_wording: Text? = none,
}

// A stretch of the article that has nothing to check. An underline outranks it, and so does an
// earlier aside, so only coverage.stet can say which words it sets aside.
pub data Aside { span: Span, reason: Text = "" }

// The facts are in the article's order, and don't overlap.
pub data Story {
  title: Text,
  text: Text,
  sources: List<Source>,
  facts: List<Fact>,
  asides: List<Aside> = [],
  next_id: Size,
}

pub Story is Json

pub fn Story.new(title: Str, text: Str) -> Story {
  Story { title, text, sources: [], facts: [], next_id: 1 }
}

// No two underlines share any text.
pub spec fn are_apart(facts: [Fact]) -> Bool {
  every j in 0..facts.size {
    every i in 0..j { not facts[i].span.overlaps(facts[j].span) }
  }
}

// The two differ only in where they lie, and in what they read when they were checked.
pub spec fn has_same_record(was: Fact, fact: Fact) -> Bool {
  identical(fact, Fact { ..was, span: fact.span, earlier_wording: fact.earlier_wording })
}

// How the source knows about a claim that has these provenances.
pub fn Source.provenance_in(self, provenances: Provenances) -> Provenance {
  provenances.get(@id) else @provenance
}

pub fn Link.is_unanswered(self) -> Bool {
  claim result == not (@stance == :supports or is_answer(@answer))

  @stance == :contradicts and not is_answer(@answer)
}

pub fn Link.has_same_excerpt(self, other: Link) -> Bool {
  @source == other.source and @span == other.span
}

pub fn is_answer(text: Str) -> Bool { has_letter_or_digit(text) }

pub fn Fact.supporting(self) -> List<Link> { @links.filter(link => link.stance == :supports) }

// The sources that support the claim, each named once.
pub fn Fact.supporters(self) -> List<SourceId> {
  claim every id: SourceId {
    result.has(id) == any link in @links { link.stance == :supports and link.source == id }
  }

  var found = List<SourceId>()
  for link in @links {
    if link.stance == :supports and not found.has(link.source) { found.push(link.source) }
  }

  found
}

pub fn Fact.origins_needed(self) -> Int {
  if @is_one_origin_enough { 1 } else { 2 }
}

pub fn Story.source(self, id: SourceId) -> edit Source? {
  @sources[try @sources.find_where(source => source.id == id)]
}

pub fn Story.fact(self, id: FactId) -> edit Fact? {
  @facts[try @facts.find_where(fact => fact.id == id)]
}

pub fn Story.name_of(self, id: SourceId) -> Str {
  (@source(id) else panic("a source that's in use is never removed")).name
}

pub fn Story.text_of(self, id: SourceId) -> Str {
  (@source(id) else panic("a source that's in use is never removed")).text
}

pub fn Story.excerpt(self, link: Link) -> Str {
  claim @cited_words(link) == result

  link.span.of_text(@text_of(link.source))
}

pub spec fn Story.cited_words(self, link: Link) -> Str? {
  source = try @sources.first_where(it => it.id == link.source)
  source.text.slice(link.span.start, link.span.end)
}

// Who repeats whom, for a claim that has these provenances.
pub fn Story.repeats(self, provenances: Provenances) -> Repeats {
  claim every source in @sources {
    if (provenances.get(source.id) else source.provenance) != :firsthand { result.has(source.id) }
  }

  claim every id, repeated in result {
    any source in @sources {
      source.id == id and (provenances.get(id) else source.provenance) == :repeats(repeated)
    }
  }

  var found = Repeats()
  for source in @sources {
    if source.provenance_in(provenances) is :repeats(other) { found[source.id] = other }
  }

  found
}
