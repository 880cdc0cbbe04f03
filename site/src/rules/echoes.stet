// Notices sources that are counted as independent, but use the very same words.
import ./origins { SourceId }
import ./story { Fact, Story }
import ./words

// People who describe one thing often share a shorter run by chance.
const suspicious_run = 8

pub data Echo { first: SourceId, second: SourceId, shared_words: Int }

pub fn find(story: Story, fact: Fact) -> List<Echo> {
  repeats = story.repeats(fact.provenances)
  sources = fact.supporters()
  var found = List<Echo>()
  for i, first in sources {
    for second in sources[i + 1..] {
      if origins.independent(repeats, [first, second]).size < 2 { continue }
      shared_words = most_shared(story, fact, first, second)
      if shared_words >= suspicious_run { found.push(Echo { first, second, shared_words }) }
    }
  }

  found
}

fn most_shared(story: Story, fact: Fact, first: SourceId, second: SourceId) -> Int {
  var most = 0
  for ours in excerpt_keys(story, fact, first) {
    for theirs in excerpt_keys(story, fact, second) { most = max(most, longest_run(ours, theirs)) }
  }

  most
}

fn excerpt_keys(story: Story, fact: Fact, source: SourceId) -> List<List<Text>> {
  fact.supporting()
    .filter(link => link.source == source)
    .map(link => words.keys(story.excerpt(link)))
}

fn longest_run(ours: [Text], theirs: [Text]) -> Int {
  // runs[i] is the length of the shared run that ends at our latest word and just before their word
  // i.
  var runs = List.filled(theirs.size + 1, 0), longest = 0
  for word in ours {
    for i in reverse 0..theirs.size {
      runs[i + 1] = if theirs[i] == word { runs[i] + 1 } else { 0 }
      longest = max(longest, runs[i + 1])
    }
  }

  longest
}

expect longest_run(["a", "b", "c", "d", "e"], ["a", "x", "b", "c", "d", "x", "e"]) == 3
