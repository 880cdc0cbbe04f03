import ./drawn_quotations { MarkStyle, Spoken }
import ./helpers { judged, story_claiming }
import ./verdict

fn quotes(text: Str) -> List<Text> { quoted_spans(text).map(span => span.of_text(text)) }

test "each style of mark is known" {
  expect quotes(`“One,” he said, "two." ‘Three,’ 'four' «five» „six“ 「七」`)
    == ["One,", "two.", "Three,", "four", "five", "six", "七"]
  expect quotes(`"I was going to—" he said,"but no"`) == ["I was going to—", "but no"]
}

test "apostrophes and inches aren't quotations" {
  expect quotes(`It's the workers' 12" pipe from the '90s, so get 'em`) == []
}

test "an apostrophe or an inch doesn't cut a quotation short" {
  expect quotes("‘It’s the workers’ pay,’ said the miners’ leader") == ["It’s the workers’ pay,"]
  expect quotes(`"a 12" pipe" in "room 12" or "here"`) == [`a 12" pipe`, "room 12", "here"]
}

test "a quotation inside another is part of it" {
  expect quotes(`“He said ‘no’ twice” and "she said "yes" once"`)
    == ["He said ‘no’ twice", `she said "yes" once`]
}

test "a quotation that's left open runs to the end of its paragraph" {
  expect quotes("“First part.\n“Second part,” he said.") == ["First part.", "Second part,"]
}

test "quotations lie in order within their text" (picks: List<u8>) {
  parts = ["\"", "'", "“", "”", "‘", "’", "„", " ", ",", "s", "1", "\n"]
  text = picks.map(pick => parts[Int(pick) % parts.size]).join("")
  found = quoted_spans(text)
  expect found.all(span => span.is_empty() or span.fits(text))
  for i in 1..found.size { expect found[i - 1].end < found[i].start }
}

test "a quotation can run over wrapped lines, but stops at a blank one if it's never closed" {
  expect quotes("“It fell.\nWe all\nran,” he said.") == ["It fell.\nWe all\nran,"]
  expect quotes("“It\nfell.\n\nHe left.") == ["It\nfell."]
}

test "words before a closing mark are quoted, even if it has no partner" {
  expect quotes("He left.\n\nIt fell,” he said.") == ["It fell,"]
}

test "an open quotation that runs up to a stray closing mark is all one" {
  expect quotes("'\"\n'1,\"") == ["\"\n'1,"]
}

test "a straight single mark can open a quotation before a figure, but a year's doesn't" {
  expect quotes("'40 jobs'--Ann told me--'Tom left.'") == ["40 jobs", "Tom left."]
  expect quotes("In the '90s, he said, '40 jobs went.'") == ["40 jobs went."]
  expect quotes("In '09 the workers' pay was 'low.'") == ["low."]
  expect quotes("'We won', he said, '40 seats.'") == ["We won", "40 seats."]
  expect quotes("'We won,' he said of the '90s and the workers' pay") == ["We won,"]
  expect quotes("“We won,” he said of the '80s, '90s and the workers' pay") == ["We won,"]
}

test "class years in a long proof aren't paired with the possessives that follow them" {
  line = "Ann Lee, '09, knew that the workers' pay was low. She said so at the Smiths'.\n"
  expect quotes("'Yes,' he said.\n{line.repeat(500)}") == ["Yes,"]
}

test "an apostrophe at either end of a word loses none of the quotation" {
  expect quotes("He said, 'I never told 'em it was safe.'") == ["I never told 'em it was safe."]
  expect quotes("‘The ol’ mill never closed,’ he said.") == ["The ol’ mill never closed,"]
}

test "a possessive or an inch after a quotation isn't taken into it" {
  expect quotes("‘low’ pay for the workers’ union, and ‘bad’ hours") == ["low", "bad"]
  expect quotes(`A 6½" pipe, and "no leak" at all`) == ["no leak"]
}

test "a speech in single marks can begin in mid-paragraph, and go on in the next" {
  expect quotes("He said, ‘It was never safe.\n\n‘We knew,’ he added.")
    == ["It was never safe.", "We knew,"]
  expect quotes("The U.S.'s mills shut in ‘09, 'cause nobody came.") == []
}

test "a closing mark with no partner can be single, or come before punctuation" {
  expect quotes("It\n\nnever fell,’ he said.") == ["never fell,"]
  expect quotes("It\n\nnever fell”, he said.") == ["never fell"]
  expect quotes("(It\n\nnever fell.”)") == ["never fell."]
  expect quotes(`He said,"...it never fell."`) == ["...it never fell."]
}

test "angled marks can lie inside each other" {
  expect quotes("« Il a dit « non » et jamais oui »") == [" Il a dit « non » et jamais oui "]
}

test "the words between two quotations in single marks stay out of both" {
  expect quotes("It was 'low' pay. '40 jobs went,' he said.") == ["low", "40 jobs went,"]
  expect quotes("The U.S.'s view held. He said, 'It fell.'") == ["It fell."]
}

test "an apostrophe or an inch in a later paragraph doesn't draw it into a quotation" {
  expect quotes("It was ‘low’ pay.\n\nAsk the Smiths’.") == ["low"]
  expect quotes("‘90s music is back.\n\nThe workers’ union sang.") == ["90s music is back."]
  expect quotes("He took “room 12”\n\nand a 6” pipe.") == ["room 12"]
}

test "a paragraph can close one quotation and open the next" {
  expect quotes("“It\n\nfell,” he said. “We\n\nall\n\nran.” So\n\nit was.")
    == ["It\n\nfell,", "We\n\nall\n\nran."]
}

// Words with a mark that could be taken to open or close a quotation.
table Snag       | words: Str {
  contraction    | "we’ll"
  elision        | "'em"
  curled_elision | "‘til"
  decade         | "‘90s"
  year           | "‘09"
  abbreviation   | "U.S.'s"
  both_ends      | "rock 'n' roll"
  possessive     | "workers’"
  in_capitals    | "WORKERS'"
  clipped        | "ol’"
  inches         | "12\""
  fraction       | "6½”"
  firm           | "Bros.’"
  country        | "U.S.'"
}

// How an article leads into a quotation and out of it, with a # for the quotation mark.
table Frame    | lead: Str            | tail: Str {
  first        | "#"                  | ",# he said."
  last         | "He said, #"         | ".#"
  run_in       | "He said that #"     | "#, and left."
  aside        | "He had a reason (#" | "#) to leave."
  after_dash   | "He had a reason—#"  | "#—to leave."
  after_colon  | "He said:#"          | ".#"
  bracketed    | "He had a reason [#" | "#] to leave."
  unpunctuated | "#"                  | "# he said."
}

fn is_compared_whole(marks: MarkStyle, frame: Frame, said: Str) -> Bool {
  article = "{frame.lead.replace("#", marks.open)}{said}{frame.tail.replace("#", marks.close)}"
  compared =
    verdict.findings(story_claiming(article))[0].quotes.map(quote => words.keys(quote.text))
  compared == [words.keys(said)]
}

test "no apostrophe or inch mark keeps a quoted word from being compared" {
  for marks in MarkStyle.all {
    for frame in Frame.all {
      for snag in Snag.all {
        expect is_compared_whole(marks, frame, "not the {snag.words} thing at all")
        expect is_compared_whole(marks, frame, "not {snag.words} and {snag.words} things")
      }
    }
  }
}

test "a quotation is found whatever it begins with, and however it's led into" {
  for marks in MarkStyle.all {
    for frame in Frame.all {
      for spoken in Spoken.all {
        // As README.md says, '40 jobs' with no punctuation inside its marks is read like '09.
        is_taken_for_year =
          marks == :straight_single and spoken == :figure and frame.tail.starts_with("#")
        expect is_compared_whole(marks, frame, spoken.words) != is_taken_for_year
      }
    }
  }
}

test "a quotation in single marks isn't cleared by its first words alone" {
  expect judged("‘Warner Bros.’ film never ran.’", ["Warner Bros.’ film ran."]) == :misquoted
  expect judged("‘the ol’ mill opens’ he said", ["the ol’ mill closes"]) == :misquoted
}

test "a quotation in single marks isn't passed over for what it begins with" {
  expect judged("He said '400 people died', and left.", ["Nobody died."]) == :misquoted
  expect judged("He said:‘$5 was never paid.’", ["It was paid."]) == :misquoted
}

test "a blank line in a quotation hides none of its words" {
  expect judged("“I did\n\nnot ever\n\ntake it,” he said.", ["I did take it."]) == :misquoted
  expect judged("“I did\n\ntake it,” he said.", ["I did not take it."]) == :misquoted
  expect judged("‘It\n\nnever fell.’", ["It fell."]) == :misquoted
}

// The bits of `breaks` say which of the gaps between words are blank lines.
fn spaced_out(text: Str, breaks: Int) -> Text {
  var lines = ""
  for i, word in text.split_text(" ") {
    if i > 0 {
      lines.add(if (breaks >> (i - 1)) & 1 == 1 { "\n\n" } else { " " })
    }

    lines.add(word)
  }

  lines
}

test "wherever blank lines fall in a quotation, the whole of it is compared as one" {
  said = each("it fell. We never", "the workers’ pay never", "it fell in 2009", "it rose 5 %")
  for marks in MarkStyle.all {
    for frame in Frame.all {
      for breaks in 0..8 {
        expect is_compared_whole(marks, frame, spaced_out(said, breaks))
      }
    }
  }
}
