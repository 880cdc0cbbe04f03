// Lines a quotation up with an excerpt, to show how they differ. Whether it passes is decided in
// quotation.stet.
import diff
import ./origins { SourceId }
import ./quotation { Phrase }
import ./story { Fact, Story }
import ./words { Word }

// One word that's in both, or a run where they differ, or what an ellipsis leaves out.
pub type Kind = same | different | cut

pub data Column { kind: Kind, quoted: Text, said: Text }

pub data Comparison { source: SourceId, columns: List<Column> }

// Compares a quotation with the supporting excerpt that bears it out, or else comes nearest.
pub fn nearest(story: Story, fact: Fact, quoted: Str) -> Comparison? {
  all = fact.supporting()
    .map(link => Comparison { source: link.source, columns: compare(quoted, story.excerpt(link)) })
  all.max_by(it => (it.count(:different) == 0, it.count(:same)))
}

pub fn Comparison.count(self, kind: Kind) -> Int { @columns.count(column => column.kind == kind) }

pub fn compare(quoted: Str, excerpt: Str) -> List<Column> {
  phrases = quotation.phrases(quoted)
  ours = spellings(quoted)
  (theirs, keys) = (spellings(excerpt), words.keys(excerpt))
  match quotation.place(phrases, keys) {
    some(starts) => columns(ours, theirs, placed_pairs(phrases, starts), :cut)
    none => columns(ours, theirs, likely_pairs(phrases.flat_map(it => it), keys), :different)
  }
}

fn spellings(text: Str) -> List<Text> { words.spans(text).map(span => span.of_text(text)) }

// A pair has the position of a word in the quotation, and of the same word in the excerpt.
fn placed_pairs(phrases: [Phrase], starts: [Size]) -> List<(Size, Size)> {
  var pairs = List<(Size, Size)>()
  for i, phrase in phrases {
    for offset in 0..phrase.size { pairs.push((pairs.size, starts[i] + offset)) }
  }

  pairs
}

// A long excerpt has "the" all over it, so this looks for the tightest stretch that shares the
// most.
fn likely_pairs(ours: [Text], theirs: [Text]) -> List<(Size, Size)> {
  wanted = Set.of(ours)
  starts = List.filled_by(theirs.size, at => at).filter(at => wanted.has(theirs[at]))
  densest = starts.sorted_by(
    at => -theirs[at..min(at + ours.size, theirs.size)].count(key => wanted.has(key))
  )
  tries = densest[..min(densest.size, 20)].map(start => pairs_from(ours, theirs, start))
  tries.max_by(pairs => (pairs.size, pairs[0].1 - pairs[pairs.size - 1].1)) else []
}

fn pairs_from(ours: [Text], theirs: [Text], start: Size) -> List<(Size, Size)> {
  var pairs = List<(Size, Size)>()
  for change in diff.items(ours, theirs[start..min(start + 2 * ours.size + 8, theirs.size)]) {
    if change is :same(our_at, their_at) { pairs.push((our_at, start + their_at)) }
  }

  pairs
}

fn columns(ours: [Text], theirs: [Text], pairs: [(Size, Size)], between: Kind) -> List<Column> {
  var found = List<Column>(), our_from = 0

  // Words that differ at either end are set against as many of the excerpt's.
  var their_from = if pairs.first() is some(first) { max(0, first.1 - first.0) } else { 0 }
  for (our_at, their_at) in pairs {
    found.push(column(between, ours[our_from..our_at], theirs[their_from..their_at]))
    found.push(Column { kind: :same, quoted: ours[our_at], said: theirs[their_at] })
    (our_from, their_from) = (our_at + 1, their_at + 1)
  }

  their_end = min(their_from + ours.size - our_from, theirs.size)
  found.push(column(between, ours[our_from..], theirs[their_from..their_end]))
  found.filter(it => it.quoted != "" or it.said != "")
}

fn column(kind: Kind, ours: [Text], theirs: [Text]) -> Column {
  Column { kind, quoted: ours.join(" "), said: theirs.join(" ") }
}
