fn lined_up(quoted: Str, excerpt: Str) -> Text {
  compare(quoted, excerpt)
    .map(it => match it.kind {
      :same => "{it.quoted}"
      :different => "[{it.quoted}/{it.said}]"
      :cut => "({it.said})"
    })
    .join(" ")
}

test "changed, added and dropped words are set against the source's" {
  expect lined_up("it is quite safe", "Well, it is mostly safe now") == "it is [quite/mostly] safe"
  expect lined_up("I did take it", "I did not take it") == "I did [/not] take it"
  expect lined_up("a very big dog", "a big dog") == "a [very/] big dog"
  expect lined_up("They were fine", "So we were good, then") == "[They/we] were [fine/good]"
  expect lined_up("yes", "never ever") == "[yes/never]"
}

test "what an ellipsis hides is shown" {
  expect lined_up("I did … take it", "No, I did not take it") == "I did (not) take it"
}

test "a stray word far from the quotation isn't matched" {
  expect lined_up("the dam is safe", "the mayor came and said the dam is old")
    == "the dam is [safe/old]"
}

type Token = red | green | blue | gap

fn spoken(tokens: [Token]) -> Text {
  tokens.map(it => if it == :gap { "…" } else { it.name }).join(" ")
}

test "every quoted word is shown, with a difference just when it fails" (
  ours: List<Token>,
  theirs: List<Token>,
) {
  (quoted, excerpt) = (spoken(ours), spoken(theirs))
  found = compare(quoted, excerpt)
  expect found.flat_map(it => words.keys(it.quoted)) == words.keys(quoted)
  expect found.all(it => it.kind != :different) == quotation.passes(quoted, excerpt)
}
