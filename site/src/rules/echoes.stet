// Notices sources that are counted as independent, but use the very same words.
import ./origins { Repeats, SourceId }
import ./span { Span }
import ./story { Link, Source }
import ./words

// People who describe one thing often share a shorter run by chance.
const suspicious_run = 8

pub data Echo { first: SourceId, second: SourceId, shared_words: Int }

// A source's words in order, and the positions at which each key comes.
pub type Concordance { spans: List<Span>, keys: List<Text>, positions: Map<Text, List<Size>> }

// These are slow to make, and only depend on the sources.
pub fn concordances(sources: [Source]) -> Map<SourceId, Concordance> {
  Map.of(sources, source => (source.id, Concordance(source.text)))
}

fn Concordance.new(text: Str) -> Concordance {
  all = words.split(text)
  var positions = Map<Text, List<Size>>()
  for at, word in all { positions.get_or_insert(word.key, []).push(at) }
  Concordance { spans: all.map(word => word.span), keys: all.map(word => word.key), positions }
}

// `supporting` has one claim's supporting excerpts, and `repeats` says who repeats whom about it.
pub fn find(all: Map<SourceId, Concordance>, repeats: Repeats, supporting: [Link]) -> List<Echo> {
  var excerpts = Map<SourceId, List<Span>>()
  for link in supporting { excerpts.get_or_insert(link.source, []).push(link.span) }
  sources = excerpts.keys()
  var found = List<Echo>()
  for i, first in sources {
    for second in sources[i + 1..] {
      if origins.independent(repeats, [first, second]).size < 2 { continue }
      shared_words = max(
        longest_run(all[first], excerpts[first], all[second]),
        longest_run(all[second], excerpts[second], all[first]),
      )
      if shared_words >= suspicious_run { found.push(Echo { first, second, shared_words }) }
    }
  }

  found
}

// The most words in a row that both have, of which at least one is in an excerpt of ours.
fn longest_run(ours: Concordance, excerpts: [Span], theirs: Concordance) -> Int {
  var longest = 0
  for excerpt in excerpts {
    from = ours.spans.partition_point(word => word.end <= excerpt.start)
    for i in from..ours.spans.partition_point(word => word.start < excerpt.end) {
      positions = theirs.positions.get(ours.keys[i]) else continue
      for j in positions {
        // A run is measured once, at its first word in the excerpt.
        if i > from and j > 0 and ours.keys[i - 1] == theirs.keys[j - 1] { continue }
        behind = ours.keys[..i].common_suffix(theirs.keys[..j]).size
        longest = max(longest, behind + ours.keys[i..].common_prefix(theirs.keys[j..]).size)
      }
    }
  }

  longest
}
