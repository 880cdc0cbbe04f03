// All of the source is the excerpt.
fn passes(quotation: Str, source: Str) -> Bool {
  passes_in(phrases(quotation), source, Span { start: 0, end: source.size })
}

test "a quotation passes whatever its capitals and punctuation" {
  expect passes("We’ll never know,", "Honestly? we'll never... KNOW. Next.")
}

test "a word that's changed, added, moved or cut short fails" {
  said = "the bridge was unsafe that night"
  for quoted in ["the bridge was safe", "the old bridge", "unsafe was", "that night again"] {
    expect not passes(quoted, said)
  }
}

test "words can only be left out at an ellipsis" {
  said = "I did not take it"
  expect not passes("I did take it", said)
  for ellipsis in ["…", "...", " . . . ", " […] "] { expect passes("I did{ellipsis}take it", said) }
}

test "an ellipsis neither excuses the order nor lets a word be used twice" {
  expect not passes("take it … I did", "I did not take it")
  expect not passes("no … no", "no") and passes("no … no", "no, no")
}

test "words in brackets have to be there too" {
  expect passes("[T]he bridge fell", "and the bridge fell")
  expect not passes("I did [not] take it", "I did take it")
}

type Token = yes | no | gap

// Tries every way of lining up the words.
fn matches_from(quoted: [Token], said: [Token], may_skip: Bool) -> Bool {
  first = quoted.first() else return true
  if first == :gap { return matches_from(quoted[1..], said, true) }
  next = said.first() else return false
  (first == next and matches_from(quoted[1..], said[1..], false))
    or (may_skip and matches_from(quoted, said[1..], true))
}

test "it agrees with an exhaustive search" (tokens: List<Token>, heard: List<Token>) {
  quoted = tokens[..min(tokens.size, 6)]
  said = heard[..min(heard.size, 20)].filter(token => token != :gap)
  quotation = quoted.map(token => if token == :gap { "…" } else { token.name }).join(" ")
  expect passes(quotation, said.map(token => token.name).join(", "))
    == matches_from(quoted, said, true)
}

test "a spaced ellipsis may have spaces that don't break, but two points aren't one" {
  (first, second) = (each(" ", "\u{a0}"), each(" ", "\u{a0}"))
  expect passes("I did .{first}.{second}. take it", "I did not take it")
  expect not passes("I did .{first}.{second}take it", "I did not take it")
}

test "a figure after an ellipsis is read the same way in the quotation and the excerpt" {
  text = each("We waited....5 came", "We waited . . .5 came")
  expect passes(text, text)
}

test "a quotation that's copied exactly always passes" (picks: List<u8>) {
  parts = ["...", ". . .", "…", ".", " ", "-", "5", "a", "’", "["]
  text = picks.map(pick => parts[Int(pick) % parts.size]).join("")
  expect passes(text, text)
}

test "a word isn't cut in two, nor a sign lost, by the way that it was typed" {
  expect not passes("I can", "I can‘t") and not passes("I can", "I can\u{b4}t")
  expect not passes("safe", "it is un\u{ad}safe") and passes("unsafe", "it is un\u{ad}safe")
  expect not passes("it was 3 degrees", "it was \u{2011}3 degrees")
  expect not passes("气温3度", "气温-3度") and not passes("涨了5\u{ff05}", "涨了5")
}

test "a hyphen joins a figure too, but a minus joins nothing" {
  expect not passes("COVID", "COVID-19") and not passes("4 days", "3-4 days")
  expect not passes_in(phrases("-4"), "3-4", Span { start: 1, end: 3 })
  expect passes("-3度", "气温-3度") and passes("$5", "$5-$6")
}
