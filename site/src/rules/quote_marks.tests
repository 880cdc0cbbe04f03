fn quotes(text: Str) -> List<Text> { quoted_spans(text).map(span => span.of_text(text)) }

test "each style of mark is known" {
  expect quotes(`“One,” he said, "two." ‘Three,’ 'four' «five» „six“ 「七」`)
    == ["One,", "two.", "Three,", "four", "five", "six", "七"]
  expect quotes(`"I was going to—" he said,"but no"`) == ["I was going to—", "but no"]
}

test "apostrophes and inches aren't quotations" {
  expect quotes(`It's the workers' 12" pipe from the '90s, so get 'em`) == []
}

test "an apostrophe or an inch doesn't cut a quotation short" {
  expect quotes("‘It’s the workers’ pay,’ said the miners’ leader") == ["It’s the workers’ pay,"]
  expect quotes(`"a 12" pipe" in "room 12" or "here"`) == [`a 12" pipe`, "room 12", "here"]
}

test "a quotation inside another is part of it" {
  expect quotes(`“He said ‘no’ twice” and "she said "yes" once"`)
    == ["He said ‘no’ twice", `she said "yes" once`]
}

test "a quotation that's left open runs to the end of its paragraph" {
  expect quotes("“First part.\n“Second part,” he said.") == ["First part.", "Second part,"]
}

test "quotations lie in order within their text" (picks: List<u8>) {
  parts = ["\"", "'", "“", "”", "‘", "’", "„", " ", ",", "s", "1", "\n"]
  text = picks.map(pick => parts[Int(pick) % parts.size]).join("")
  found = quoted_spans(text)
  expect found.all(span => span.is_empty() or span.fits(text))
  for i in 1..found.size { expect found[i - 1].end < found[i].start }
}

test "a quotation can run over wrapped lines, but stops at a blank one if it's never closed" {
  expect quotes("“It fell.\nWe all\nran,” he said.") == ["It fell.\nWe all\nran,"]
  expect quotes("“It\nfell.\n\nHe left.") == ["It\nfell."]
}

test "words before a closing mark are quoted, even if it has no partner" {
  expect quotes("He left.\n\nIt fell,” he said.") == ["It fell,"]
}

test "an open quotation that runs up to a stray closing mark is all one" {
  expect quotes("'\"\n'1,\"") == ["\"\n'1,"]
}

fn compared(text: Str) -> List<Text> {
  quotations(text, quoted_spans(text), Span { start: 0, end: text.size })
}

test "pieces stay apart unless words between them are set off at both ends" {
  text = each(
    "“Yes,” “No.”",
    "“Yes”—“No.”",
    "“Yes,” and “No.”",
    "“Yes” or else, “No.”",
    "“Yes?” she asked, “No.”",
    "“Yes,” she said: “No.”",
    "“Yes, yes” she said, “No.”",
    "“Yes,” she said, and then “No, no.”",
    "“Yes,” she said of “-3 degrees.”",
    "the “pro”-war and anti-“tax” camps",
  )
  expect compared(text).size == 2
}

test "pieces stay apart if a sentence ends between them" {
  text = each(
    "“Yes,” she said. He replied, “No.”",
    "“Yes,” she said.\nHe replied, “No.”",
    "“Yes,” she said. “—No.”",
    "“Yes,” she said\n\nhe replied, “No.”",
    "“Yes,”\n\nshe said, “No.”",
    "- Ann said, “Yes.”\n- Tom said, “No.”",
    "「是，」她说。他回答，「不。」",
  )
  expect compared(text).size == 2
}

test "other punctuation beside the comma or the dash doesn't part a quotation" {
  text = each(
    "“He said ‘no,’” she said, “I left.”",
    "“Yes,” said Tom Ames Jr., “I left.”",
    "“Why?”, Tom asked, “I left.”",
    "“Stop!” — he paused — “Now.”",
    "“We will”—or will we?—“pay.”",
    "‘We will’—he paused—‘… pay.’",
    "“We will-” he paused, “pay.”",
    "“We will,” he said, “—” he coughed, “Pay.”",
    "« Oui », dit-elle, « Tom part. »",
    "「下雨，」她说，「我就去。」",
  )
  expect compared(text).size == 1
}

test "a piece in lowercase continues one that ends in a comma, even in the next sentence" {
  expect compared("“I did,” he said. Then he added, “take it.”") == ["I did, take it."]
}

test "a third piece joins or stays apart by the same rule" {
  expect compared("“One,” he said, “Two”—he paused—“Three.” She said, “Four.”")
    == ["One, Two Three.", "Four."]
}

test "a straight single mark can open a quotation before a figure, but a year's doesn't" {
  expect quotes("'40 jobs'--Ann told me--'Tom left.'") == ["40 jobs", "Tom left."]
  expect quotes("In the '90s, he said, '40 jobs went.'") == ["40 jobs went."]
  expect quotes("In '09 the workers' pay was 'low.'") == ["low."]
  expect quotes("'We won', he said, '40 seats.'") == ["We won", "40 seats."]
  expect quotes("'We won,' he said of the '90s and the workers' pay") == ["We won,"]
  expect quotes("“We won,” he said of the '80s, '90s and the workers' pay") == ["We won,"]
}

test "class years in a long proof aren't paired with the possessives that follow them" {
  line = "Ann Lee, '09, knew that the workers' pay was low. She said so at the Smiths'.\n"
  expect quotes("'Yes,' he said.\n{line.repeat(500)}") == ["Yes,"]
}

test "joining pieces neither drops a quoted word nor adds one" (picks: List<u8>) {
  parts = ["\"", "'", "“", "”", "‘", "’", " ", ", ", "—", ". ", "s", "É", "1", "\n"]
  text = picks.map(pick => parts[Int(pick) % parts.size]).join("")
  expect compared(text).flat_map(it => words.keys(it))
    == quotes(text).flat_map(it => words.keys(it))
}

test "an apostrophe at either end of a word loses none of the quotation" {
  expect quotes("He said, 'I never told 'em it was safe.'") == ["I never told 'em it was safe."]
  expect quotes("‘The ol’ mill never closed,’ he said.") == ["The ol’ mill never closed,"]
}

test "a possessive or an inch after a quotation isn't taken into it" {
  expect quotes("‘low’ pay for the workers’ union, and ‘bad’ hours") == ["low", "bad"]
  expect quotes(`A 6½" pipe, and "no leak" at all`) == ["no leak"]
}

test "a speech in single marks can begin in mid-paragraph, and go on in the next" {
  expect quotes("He said, ‘It was never safe.\n\n‘We knew,’ he added.")
    == ["It was never safe.", "We knew,"]
  expect quotes("The U.S.'s mills shut in ‘09, 'cause nobody came.") == []
}

test "a closing mark with no partner can be single, or come before punctuation" {
  expect quotes("It\n\nnever fell,’ he said.") == ["never fell,"]
  expect quotes("It\n\nnever fell”, he said.") == ["never fell"]
  expect quotes("(It\n\nnever fell.”)") == ["never fell."]
  expect quotes(`He said,"...it never fell."`) == ["...it never fell."]
}

test "angled marks can lie inside each other" {
  expect quotes("« Il a dit « non » et jamais oui »") == [" Il a dit « non » et jamais oui "]
}

test "the words between two quotations in single marks stay out of both" {
  expect quotes("It was 'low' pay. '40 jobs went,' he said.") == ["low", "40 jobs went,"]
  expect quotes("The U.S.'s view held. He said, 'It fell.'") == ["It fell."]
}

test "an apostrophe or an inch in a later paragraph doesn't draw it into a quotation" {
  expect quotes("It was ‘low’ pay.\n\nAsk the Smiths’.") == ["low"]
  expect quotes("‘90s music is back.\n\nThe workers’ union sang.") == ["90s music is back."]
  expect quotes("He took “room 12”\n\nand a 6” pipe.") == ["room 12"]
}

test "a paragraph can close one quotation and open the next" {
  expect quotes("“It\n\nfell,” he said. “We\n\nall\n\nran.” So\n\nit was.")
    == ["It\n\nfell,", "We\n\nall\n\nran."]
}

test "an article's whole quotations are those that underlining all of it gives" (picks: List<u8>) {
  parts = ["\"", "'", "“", "”", "‘", "’", " ", ", ", "—", ". ", "s", "É", "1", "\n", "\n\n"]
  text = picks.map(pick => parts[Int(pick) % parts.size]).join("")
  whole = whole_quotations(text).filter(it => it.has_word_under(Span { start: 0, end: text.size }))
  expect whole.map(it => words.keys(it.wording)) == compared(text).map(it => words.keys(it))
}
