fn quotes(text: Str) -> List<Text> { quoted_spans(text).map(span => span.of_text(text)) }

test "each style of mark is known" {
  expect quotes(`“One,” he said, "two." ‘Three,’ 'four' «five» „six“ 「七」`)
    == ["One,", "two.", "Three,", "four", "five", "six", "七"]
  expect quotes(`"I was going to—" he said,"but no"`) == ["I was going to—", "but no"]
}

test "apostrophes and inches aren't quotations" {
  expect quotes(`It's the workers' 12" pipe from the '90s, so get 'em`) == []
}

test "an apostrophe or an inch doesn't cut a quotation short" {
  expect quotes("‘It’s the workers’ pay,’ said the miners’ leader") == ["It’s the workers’ pay,"]
  expect quotes(`"a 12" pipe" in "room 12" or "here"`) == [`a 12" pipe`, "room 12", "here"]
}

test "a quotation inside another is part of it" {
  expect quotes(`“He said ‘no’ twice” and "she said "yes" once"`)
    == ["He said ‘no’ twice", `she said "yes" once`]
}

test "a quotation that's left open runs to the end of its paragraph" {
  expect quotes("“First part.\n“Second part,” he said.") == ["First part.", "Second part,"]
}

test "quotations lie in order within their text" (picks: List<u8>) {
  parts = ["\"", "'", "“", "”", "‘", "’", "„", " ", ",", "s", "1", "\n"]
  text = picks.map(pick => parts[Int(pick) % parts.size]).join("")
  found = quoted_spans(text)
  expect found.all(span => span.is_empty() or span.fits(text))
  for i in 1..found.size { expect found[i - 1].end < found[i].start }
}

test "a quotation can run over wrapped lines, but stops at a blank one if it's never closed" {
  expect quotes("“It fell.\nWe all\nran,” he said.") == ["It fell.\nWe all\nran,"]
  expect quotes("“It\nfell.\n\nHe left.") == ["It\nfell."]
}

test "words before a closing mark are quoted, even if it has no partner" {
  expect quotes("He left.\n\nIt fell,” he said.") == ["It fell,"]
}

test "an open quotation that runs up to a stray closing mark is all one" {
  expect quotes("'\"\n'1,\"") == ["\"\n'1,"]
}

test "a straight single mark can open a quotation before a figure, but a year's doesn't" {
  expect quotes("'40 jobs'--Ann told me--'Tom left.'") == ["40 jobs", "Tom left."]
  expect quotes("In the '90s, he said, '40 jobs went.'") == ["40 jobs went."]
  expect quotes("In '09 the workers' pay was 'low.'") == ["low."]
  expect quotes("'We won', he said, '40 seats.'") == ["We won", "40 seats."]
  expect quotes("'We won,' he said of the '90s and the workers' pay") == ["We won,"]
  expect quotes("“We won,” he said of the '80s, '90s and the workers' pay") == ["We won,"]
}

test "class years in a long proof aren't paired with the possessives that follow them" {
  line = "Ann Lee, '09, knew that the workers' pay was low. She said so at the Smiths'.\n"
  expect quotes("'Yes,' he said.\n{line.repeat(500)}") == ["Yes,"]
}

test "an apostrophe at either end of a word loses none of the quotation" {
  expect quotes("He said, 'I never told 'em it was safe.'") == ["I never told 'em it was safe."]
  expect quotes("‘The ol’ mill never closed,’ he said.") == ["The ol’ mill never closed,"]
}

test "a possessive or an inch after a quotation isn't taken into it" {
  expect quotes("‘low’ pay for the workers’ union, and ‘bad’ hours") == ["low", "bad"]
  expect quotes(`A 6½" pipe, and "no leak" at all`) == ["no leak"]
}

test "a speech in single marks can begin in mid-paragraph, and go on in the next" {
  expect quotes("He said, ‘It was never safe.\n\n‘We knew,’ he added.")
    == ["It was never safe.", "We knew,"]
  expect quotes("The U.S.'s mills shut in ‘09, 'cause nobody came.") == []
}

test "a closing mark with no partner can be single, or come before punctuation" {
  expect quotes("It\n\nnever fell,’ he said.") == ["never fell,"]
  expect quotes("It\n\nnever fell”, he said.") == ["never fell"]
  expect quotes("(It\n\nnever fell.”)") == ["never fell."]
  expect quotes(`He said,"...it never fell."`) == ["...it never fell."]
}

test "angled marks can lie inside each other" {
  expect quotes("« Il a dit « non » et jamais oui »") == [" Il a dit « non » et jamais oui "]
}

test "the words between two quotations in single marks stay out of both" {
  expect quotes("It was 'low' pay. '40 jobs went,' he said.") == ["low", "40 jobs went,"]
  expect quotes("The U.S.'s view held. He said, 'It fell.'") == ["It fell."]
}

test "an apostrophe or an inch in a later paragraph doesn't draw it into a quotation" {
  expect quotes("It was ‘low’ pay.\n\nAsk the Smiths’.") == ["low"]
  expect quotes("‘90s music is back.\n\nThe workers’ union sang.") == ["90s music is back."]
  expect quotes("He took “room 12”\n\nand a 6” pipe.") == ["room 12"]
}

test "a paragraph can close one quotation and open the next" {
  expect quotes("“It\n\nfell,” he said. “We\n\nall\n\nran.” So\n\nit was.")
    == ["It\n\nfell,", "We\n\nall\n\nran."]
}
