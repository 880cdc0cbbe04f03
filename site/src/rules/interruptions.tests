import ./drawn_quotations { Interruptions, MarkStyle, Spoken }
import ./helpers { cite, judged, story_claiming }
import ./quotations
import ./quote_marks
import ./verdict { QuoteResult }

fn compared(text: Str) -> List<Text> {
  quotations.quoted_under(text, quote_marks.quoted_spans(text), Span { start: 0, end: text.size })
}

test "pieces stay apart unless words between them are set off at both ends" {
  text = each(
    "“Yes,” “No.”",
    "“Yes”—“No.”",
    "“Yes,” and “No.”",
    "“Yes” or else, “No.”",
    "“Yes?” she asked, “No.”",
    "“Yes,” she said: “No.”",
    "“Yes, yes” she said, “No.”",
    "“Yes,” she said, and then “No, no.”",
    "“Yes,” she said of “-3 degrees.”",
    "the “pro”-war and anti-“tax” camps",
  )
  expect compared(text).size == 2
}

test "pieces stay apart if a sentence ends between them" {
  text = each(
    "“Yes,” she said. He replied, “No.”",
    "“Yes,” she said.\nHe replied, “No.”",
    "“Yes,” she said. “—No.”",
    "“Yes,” she said\n\nhe replied, “No.”",
    "“Yes,”\n\nshe said, “No.”",
    "- Ann said, “Yes.”\n- Tom said, “No.”",
    "「是，」她说。他回答，「不。」",
  )
  expect compared(text).size == 2
}

test "other punctuation beside the comma or the dash doesn't part a quotation" {
  text = each(
    "“He said ‘no,’” she said, “I left.”",
    "“Yes,” said Tom Ames Jr., “I left.”",
    "“Why?”, Tom asked, “I left.”",
    "“Stop!” — he paused — “Now.”",
    "“We will”—or will we?—“pay.”",
    "‘We will’—he paused—‘… pay.’",
    "“We will-” he paused, “pay.”",
    "“We will,” he said, “—” he coughed, “Pay.”",
    "« Oui », dit-elle, « Tom part. »",
    "「下雨，」她说，「我就去。」",
  )
  expect compared(text).size == 1
}

test "a piece in lowercase continues one that ends in a comma, even in the next sentence" {
  expect compared("“I did,” he said. Then he added, “take it.”") == ["I did, take it."]
}

test "a third piece joins or stays apart by the same rule" {
  expect compared("“One,” he said, “Two”—he paused—“Three.” She said, “Four.”")
    == ["One, Two Three.", "Four."]
}

test "joining pieces neither drops a quoted word nor adds one" (picks: List<u8>) {
  parts = ["\"", "'", "“", "”", "‘", "’", " ", ", ", "—", ". ", "s", "É", "1", "\n"]
  text = picks.map(pick => parts[Int(pick) % parts.size]).join("")
  expect compared(text).flat_map(it => words.keys(it))
    == quote_marks.quoted_spans(text).flat_map(it => words.keys(it.of_text(text)))
}

test "an article's whole quotations are those that underlining all of it gives" (picks: List<u8>) {
  parts = ["\"", "'", "“", "”", "‘", "’", " ", ", ", "—", ". ", "s", "É", "1", "\n", "\n\n"]
  text = picks.map(pick => parts[Int(pick) % parts.size]).join("")
  whole = quotations.whole_quotations(text)
    .filter(it => it.has_word_under(Span { start: 0, end: text.size }))
  expect whole.map(it => words.keys(it.wording)) == compared(text).map(it => words.keys(it))
}

test "a word can't hide behind the attribution in the middle of a quotation" {
  var story = story_claiming("“I did,” he said, “take it.”")
  _ = cite(edit story, "I did not take it.")
  expect verdict.findings(story)[0].quotes
    == [QuoteResult { text: "I did, take it.", passes: false }]
}

test "an interrupted quotation has to be in one excerpt, in its own order" {
  article = "“If it rains,” she said, “I will go.”"
  expect judged(article, ["I will go, but not if it rains."]) == :misquoted
  expect judged(article, ["If it rains, I stay home.", "On a dry day I will go."]) == :misquoted
  expect judged(article, ["If it rains I will go."]) == :cleared
}

test "a quotation can resume with a name or a figure" {
  expect judged("“If it rains,” she said, “Tom will go.”", ["If it rains, I doubt Tom will go."])
    == :misquoted
  for article in ["“We lost,” he said, “40 jobs.”", "'We lost,' he said, '40 jobs.'"] {
    expect judged(article, ["We lost nowhere near 40 jobs."]) == :misquoted
    expect judged(article, ["We lost 40 jobs."]) == :cleared
  }
}

test "an attribution can be set off by dashes, or outside the marks" {
  for article in ["“We will”—he paused—“pay.”", "‘We will’, he said, ‘pay.’"] {
    expect judged(article, ["We will never pay."]) == :misquoted
    expect judged(article, ["We will pay."]) == :cleared
  }
}

test "separate quotations can come in any order, and from different excerpts" {
  expect judged("She called it “slow,” “costly,” and “ugly.”", ["It is ugly and costly and slow."])
    == :cleared
  expect judged("“Yes,” she said. He replied, “No.”", ["Yes.", "No."]) == :cleared
}

test "an abbreviation in the attribution doesn't let a quotation pass in halves" {
  article = "“If it rains,” the No. 2 official said, “I will go.”"
  expect judged(article, ["I will go, but not if it rains."]) == :misquoted
}

test "blank lines don't part an interrupted quotation, but a speech's paragraphs are separate" {
  expect judged("“If it\n\nrains,” she said, “I will go.”", ["I will go, but not if it rains."])
    == :misquoted
  for marks in MarkStyle.all {
    speech = "{marks.open}It fell.\n\n{marks.open}We ran,{marks.close} the workers’ leader said."
    expect judged(speech, ["It fell.", "We ran."]) == :cleared
  }
}

// Breaks the line at every space that `breaks` says to.
fn wrapped(text: Str, breaks: [Bool]) -> Text {
  var lines = ""
  for i, word in text.split_text(" ") {
    if i > 0 {
      lines.add(if breaks.get(i - 1) == true { "\n" } else { " " })
    }

    lines.add(word)
  }

  lines
}

test "however a quotation is interrupted, it's only cleared by the whole of it in order" (
  marks: MarkStyle,
  first: Spoken,
  interruptions: Interruptions,
  breaks: List<Bool>,
) {
  var text = "{marks.open}{first.words}", said: List<Text> = [first.words]
  for it in interruptions {
    text.add("{it.before.breaks_off.replace("#", marks.close)}{it.attribution.words}")
    text.add("{it.after.resumes.replace("#", marks.open)}{it.rest.words}")
    said.push(it.rest.words)
  }

  article = wrapped("{text}.{marks.close}", breaks)
  expect judged(article, [said.join(" ")]) == :cleared
  for cut in 1..said.size {
    (start, end) = (said[..cut].join(" "), said[cut..].join(" "))
    expect judged(article, ["{start} never {end}", "{end} but {start}", start, end]) == :misquoted
  }
}
