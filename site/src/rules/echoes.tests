import ./markup
import ./span { Span }
import ./story { Stance, Story }

// How many words each question about the first claim names.
fn shared_in(story: Story) -> List<Int> {
  fact = story.facts[0]
  find(concordances(story.sources), story.repeats(fact.provenances), fact.supporting())
    .map(echo => echo.shared_words)
}

// A source is built from these, so that two often share a run of about eight words.
table Chunk | text: Str {
  one       | "Yes."
  two       | "It closed,"
  three     | "IT CLOSED\nthen"
  five      | "the plant closed in 2009."
  seven     | "Forty people lost their jobs, he said."
}

type Chunks = List<Chunk> where it.size <= 6

// `from` picks its first word, and `more` says how many follow.
data Cited { is_ours: Bool, from: u8, more: u8, stance: Stance }
type Citations = List<Cited> where it.size <= 4

// Tries every run of words in the one against every run in the other.
fn slowly_shared(ours: [Text], theirs: [Text], our_linked: [Int], their_linked: [Int]) -> Int {
  var most = 0
  for i in 0..ours.size {
    for j in 0..theirs.size {
      for size in 1..=min(ours.size - i, theirs.size - j) {
        if ours[i..i + size] != theirs[j..j + size] { break }
        if our_linked.any(at => i <= at < i + size) or their_linked.any(at => j <= at < j + size) {
          most = max(most, size)
        }
      }
    }
  }

  most
}

test "the question is asked just when eight shared words touch either one's supporting excerpt" (
  shared: Chunks,
  ends: (Chunks, Chunks, Chunks, Chunks),
  supported: (u8, u8),
  cited: Citations,
) {
  texts = [ends.0 + shared + ends.1, ends.2 + shared + ends.3].map(
    chunks => "{chunks.map(it => it.text).join(" ")} end"
  )
  var story = Story("", "It closed."), linked = [List<Int>(), List<Int>()]
  fact = markup.underline(edit story, Span { start: 0, end: 2 }) else panic("it fits")
  ids = [
    markup.add_source(edit story, "Courier", :news, texts[0]),
    markup.add_source(edit story, "Gazette", :news, texts[1]),
  ]
  firsts = [(true, supported.0), (false, supported.1)].map(((is_ours, from)) => Cited {
    is_ours,
    from,
    more: 0,
    stance: :supports,
  })

  for it in firsts + cited {
    side = if it.is_ours { 0 } else { 1 }
    all = words.spans(texts[side])
    first = Int(it.from) % all.size
    last = min(first + Int(it.more) % 10, all.size - 1)
    made = markup.link(edit story, fact, ids[side], all[first].joined(all[last]), it.stance)
    if made is none or it.stance != :supports { continue }
    for at in first..=last { linked[side].push(at) }
  }

  most = slowly_shared(words.keys(texts[0]), words.keys(texts[1]), linked[0], linked[1])
  expect shared_in(story) == [most].filter(it => it >= 8)
  markup.set_provenance(edit story, ids[1], :repeats(ids[0]))
  expect shared_in(story) == []
}

expect longest_run(
  Concordance("a b c d e"),
  [Span { start: 0, end: 9 }],
  Concordance("a x b c d x e"),
) == 3
