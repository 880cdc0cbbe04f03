fn lined_up(quoted: Str, excerpt: Str) -> Text {
  compare(quoted, excerpt, Span { start: 0, end: excerpt.size })
    .map(it => match it.kind {
      :same => "{it.quoted}"
      :different => "[{it.quoted}/{it.said}]"
      :cut => "({it.said})"
    })
    .join(" ")
}

test "changed, added and dropped words are set against the source's" {
  expect lined_up("it is quite safe", "Well, it is mostly safe now") == "it is [quite/mostly] safe"
  expect lined_up("I did take it", "I did not take it") == "I did [/not] take it"
  expect lined_up("a very big dog", "a big dog") == "a [very/] big dog"
  expect lined_up("They were fine", "So we were good, then") == "[They/we] were [fine/good]"
  expect lined_up("yes", "never ever") == "[yes/never]"
}

test "what an ellipsis hides is shown" {
  expect lined_up("I did … take it", "No, I did not take it") == "I did (not) take it"
}

test "a stray word far from the quotation isn't matched" {
  expect lined_up("the dam is safe", "the mayor came and said the dam is old")
    == "the dam is [safe/old]"
}

type Token = red | green | blue | gap

fn spoken(tokens: [Token]) -> Text {
  tokens.map(it => if it == :gap { "…" } else { it.name }).join(" ")
}

test "every quoted word is shown, with a difference just when it fails" (
  ours: List<Token>,
  theirs: List<Token>,
) {
  (quoted, excerpt) = (spoken(ours), spoken(theirs))
  all = Span { start: 0, end: excerpt.size }
  found = compare(quoted, excerpt, all)
  expect found.flat_map(it => words.keys(it.quoted)) == words.keys(quoted)
  expect found.all(it => it.kind != :different)
    == matching.passes_in(matching.phrases(quoted), excerpt, all)
}

test "half of a hyphenated word is set against the whole of it" {
  expect lined_up("is sugar", "It is sugar-free") == "is [sugar/sugar-free]"
  expect lined_up("It is … toxic", "It is non-toxic") == "It is (non) [toxic/non-toxic]"
  expect lined_up("the art", "a state-of-the-art mill") == "[the/state-of-the] art"
  expect lined_up("toxic", "non-toxic or toxic") == "toxic"
}

test "with hyphens in and around the excerpt, a difference is still shown just when it fails" (
  ours: List<Token>,
  theirs: List<(Token, Bool)>,
  ends: (u8, u8),
) {
  quoted = "{spoken(ours[..min(ours.size, 2)])} red"
  source = "red-{theirs.map(((token, joins)) => "{spoken([token])}{if joins { "-" } else { " " }}").join("")}blue"
  all = words.spans(source)
  excerpt = all[Int(ends.0) % all.size].joined(all[Int(ends.1) % all.size])
  found = compare(quoted, source, excerpt)
  expect found.flat_map(it => words.keys(it.quoted)) == words.keys(quoted)
  expect found.all(it => it.kind != :different)
    == matching.passes_in(matching.phrases(quoted), source, excerpt)
}
