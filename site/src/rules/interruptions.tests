import ./quotations
import ./quote_marks

fn compared(text: Str) -> List<Text> {
  quotations.quoted_under(text, quote_marks.quoted_spans(text), Span { start: 0, end: text.size })
}

test "pieces stay apart unless words between them are set off at both ends" {
  text = each(
    "“Yes,” “No.”",
    "“Yes”—“No.”",
    "“Yes,” and “No.”",
    "“Yes” or else, “No.”",
    "“Yes?” she asked, “No.”",
    "“Yes,” she said: “No.”",
    "“Yes, yes” she said, “No.”",
    "“Yes,” she said, and then “No, no.”",
    "“Yes,” she said of “-3 degrees.”",
    "the “pro”-war and anti-“tax” camps",
  )
  expect compared(text).size == 2
}

test "pieces stay apart if a sentence ends between them" {
  text = each(
    "“Yes,” she said. He replied, “No.”",
    "“Yes,” she said.\nHe replied, “No.”",
    "“Yes,” she said. “—No.”",
    "“Yes,” she said\n\nhe replied, “No.”",
    "“Yes,”\n\nshe said, “No.”",
    "- Ann said, “Yes.”\n- Tom said, “No.”",
    "「是，」她说。他回答，「不。」",
  )
  expect compared(text).size == 2
}

test "other punctuation beside the comma or the dash doesn't part a quotation" {
  text = each(
    "“He said ‘no,’” she said, “I left.”",
    "“Yes,” said Tom Ames Jr., “I left.”",
    "“Why?”, Tom asked, “I left.”",
    "“Stop!” — he paused — “Now.”",
    "“We will”—or will we?—“pay.”",
    "‘We will’—he paused—‘… pay.’",
    "“We will-” he paused, “pay.”",
    "“We will,” he said, “—” he coughed, “Pay.”",
    "« Oui », dit-elle, « Tom part. »",
    "「下雨，」她说，「我就去。」",
  )
  expect compared(text).size == 1
}

test "a piece in lowercase continues one that ends in a comma, even in the next sentence" {
  expect compared("“I did,” he said. Then he added, “take it.”") == ["I did, take it."]
}

test "a third piece joins or stays apart by the same rule" {
  expect compared("“One,” he said, “Two”—he paused—“Three.” She said, “Four.”")
    == ["One, Two Three.", "Four."]
}

test "joining pieces neither drops a quoted word nor adds one" (picks: List<u8>) {
  parts = ["\"", "'", "“", "”", "‘", "’", " ", ", ", "—", ". ", "s", "É", "1", "\n"]
  text = picks.map(pick => parts[Int(pick) % parts.size]).join("")
  expect compared(text).flat_map(it => words.keys(it))
    == quote_marks.quoted_spans(text).flat_map(it => words.keys(it.of_text(text)))
}

test "an article's whole quotations are those that underlining all of it gives" (picks: List<u8>) {
  parts = ["\"", "'", "“", "”", "‘", "’", " ", ", ", "—", ". ", "s", "É", "1", "\n", "\n\n"]
  text = picks.map(pick => parts[Int(pick) % parts.size]).join("")
  whole = quotations.whole_quotations(text)
    .filter(it => it.has_word_under(Span { start: 0, end: text.size }))
  expect whole.map(it => words.keys(it.wording)) == compared(text).map(it => words.keys(it))
}
