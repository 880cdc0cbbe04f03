fn quotes(text: Str) -> List<Text> { quoted_spans(text).map(span => span.of_text(text)) }

test "each style of mark is known" {
  expect quotes(`“One,” he said, "two." ‘Three,’ 'four' «five» „six“ 「七」`)
    == ["One,", "two.", "Three,", "four", "five", "six", "七"]
  expect quotes(`"I was going to—" he said,"but no"`) == ["I was going to—", "but no"]
}

test "apostrophes and inches aren't quotations" {
  expect quotes(`It's the workers' 12" pipe from the '90s, so get 'em`) == []
}

test "an apostrophe or an inch doesn't cut a quotation short" {
  expect quotes("‘It’s the workers’ pay,’ said the miners’ leader") == ["It’s the workers’ pay,"]
  expect quotes(`"a 12" pipe" in "room 12" or "here"`) == [`a 12" pipe`, "room 12", "here"]
}

test "a quotation inside another is part of it" {
  expect quotes(`“He said ‘no’ twice” and "she said "yes" once"`)
    == ["He said ‘no’ twice", `she said "yes" once`]
}

test "a quotation that's left open runs to the end of its paragraph" {
  expect quotes("“First part.\n“Second part,” he said.") == ["First part.", "Second part,"]
}

test "quotations lie in order within their text" (picks: List<u8>) {
  parts = ["\"", "'", "“", "”", "‘", "’", "„", " ", ",", "s", "1", "\n"]
  text = picks.map(pick => parts[Int(pick) % parts.size]).join("")
  found = quoted_spans(text)
  expect found.all(span => span.is_empty() or span.fits(text))
  for i in 1..found.size { expect found[i - 1].end < found[i].start }
}

test "a quotation can run over wrapped lines, but not past a blank one" {
  expect quotes("“It fell.\nWe all\nran,” he said.") == ["It fell.\nWe all\nran,"]
  expect quotes("“It\nfell.\n\nHe left.") == ["It\nfell."]
}

test "words before a closing mark are quoted, even if it has no partner" {
  expect quotes("“It\n\nfell,” he said.") == ["It", "fell,"]
}

test "an open quotation that runs up to a stray closing mark is all one" {
  expect quotes("'\"\n'1,\"") == ["\"\n'1,"]
}
