// Lines a quotation up with an excerpt, to show how they differ. Whether it passes is decided in
// matching.stet.
import diff
import unicode
import ./hyphens
import ./matching { Phrase }
import ./origins { SourceId }
import ./span { Span }
import ./story { Fact, Story }
import ./words

// One word that's in both, or a run where they differ, or what an ellipsis leaves out.
pub type Kind = same | different | cut

pub data Column { kind: Kind, quoted: Text, said: Text }

pub data Comparison { source: SourceId, columns: List<Column> }

// Compares a quotation with the supporting excerpt that bears it out, or else comes nearest.
pub fn nearest(story: Story, fact: Fact, quoted: Str) -> Comparison? {
  all = fact.supporting().map(link => Comparison {
    source: link.source,
    columns: compare(quoted, story.text_of(link.source), link.span),
  })

  all.max_by(it => (it.count(:different) == 0, it.count(:same)))
}

pub fn Comparison.count(self, kind: Kind) -> Int { @columns.count(column => column.kind == kind) }

pub fn compare(quoted: Str, source: Str, excerpt: Span) -> List<Column> {
  (phrases, said) = (matching.phrases(quoted), excerpt.of_text(source))
  (ours, theirs, keys) = (spellings(quoted), spellings(said), words.keys(said))

  // If only a hyphen keeps the quotation from passing, its words can still be lined up.
  joints = matching.joints(source, excerpt)
  placed = matching.place(phrases, keys, joints) else matching.place(phrases, keys, [])
  if placed is some(starts) {
    wholes = halved(phrases, starts, source, excerpt)
    return columns(ours, theirs, placed_pairs(phrases, starts), :cut, wholes)
  }

  columns(ours, theirs, likely_pairs(phrases.flat_map(it => it), keys), :different, Map())
}

// Where a phrase takes only half of a hyphenated word, the whole word, by its place in the excerpt.
fn halved(phrases: [Phrase], starts: [Size], source: Str, excerpt: Span) -> Map<Size, Text> {
  said = words.spans(excerpt.of_text(source)).map(word => word.shifted(excerpt.start))
  var found = Map<Size, Text>()
  for i, phrase in phrases {
    (first, last) = (starts[i], starts[i] + phrase.size - 1)
    for at in first..=last {
      var word = said[at]
      if at == first {
        word = Span { ..word, start: hyphens.hyphenated(source, word).start }
      }

      if at == last {
        word = Span { ..word, end: hyphens.hyphenated(source, word).end }
      }

      // The only spaces in it are those of a line that broke at its hyphen.
      if word != said[at] { found[at] = unicode.words(word.of_text(source)).join("") }
    }
  }

  found
}

fn spellings(text: Str) -> List<Text> { words.spans(text).map(span => span.of_text(text)) }

// A pair has the position of a word in the quotation, and of the same word in the excerpt.
fn placed_pairs(phrases: [Phrase], starts: [Size]) -> List<(Size, Size)> {
  var pairs = List<(Size, Size)>()
  for i, phrase in phrases {
    for offset in 0..phrase.size { pairs.push((pairs.size, starts[i] + offset)) }
  }

  pairs
}

// A long excerpt has "the" all over it, so this looks for the tightest stretch that shares the
// most.
fn likely_pairs(ours: [Text], theirs: [Text]) -> List<(Size, Size)> {
  wanted = Set.of(ours)
  starts = List.filled_by(theirs.size, at => at).filter(at => wanted.has(theirs[at]))
  densest = starts.sorted_by(
    at => starts.partition_point(it => it < at) - starts.partition_point(it => it < at + ours.size)
  )

  // Each try is a diff, which is slow for a quotation of hundreds of words.
  most_tries = if ours.size <= 200 { 20 } else { 1 }
  tries = densest[..min(densest.size, most_tries)].map(start => pairs_from(ours, theirs, start))
  tries.max_by(pairs => (pairs.size, pairs[0].1 - pairs[pairs.size - 1].1)) else []
}

fn pairs_from(ours: [Text], theirs: [Text], start: Size) -> List<(Size, Size)> {
  var pairs = List<(Size, Size)>()
  for change in diff.items(ours, theirs[start..min(start + 2 * ours.size + 8, theirs.size)]) {
    if change is :same(our_at, their_at) { pairs.push((our_at, start + their_at)) }
  }

  pairs
}

fn columns(
  ours: [Text],
  theirs: [Text],
  pairs: [(Size, Size)],
  between: Kind,
  wholes: Map<Size, Text>,
) -> List<Column> {
  var found = List<Column>(), our_from = 0

  // Words that differ at either end are set against as many of the excerpt's.
  var their_from = if pairs.first() is some(first) { max(0, first.1 - first.0) } else { 0 }
  for (our_at, their_at) in pairs {
    found.push(column(between, ours[our_from..our_at], theirs[their_from..their_at]))
    found.push(match wholes.get(their_at) {
      some(whole) => Column { kind: :different, quoted: ours[our_at], said: whole }
      none => Column { kind: :same, quoted: ours[our_at], said: theirs[their_at] }
    })

    (our_from, their_from) = (our_at + 1, their_at + 1)
  }

  their_end = min(their_from + ours.size - our_from, theirs.size)
  found.push(column(between, ours[our_from..], theirs[their_from..their_end]))
  found.filter(it => it.quoted != "" or it.said != "")
}

fn column(kind: Kind, ours: [Text], theirs: [Text]) -> Column {
  Column { kind, quoted: ours.join(" "), said: theirs.join(" ") }
}
