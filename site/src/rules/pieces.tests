test "a text is cut at its sentences and its marks" {
  marks = [Span { start: 3, end: 15 }, Span { start: 0, end: 5 }]
  found = paragraphs("It fell. Why?\nNo idea.", marks)
  expect found.map(it => it.pieces.map(piece => piece.text).join("|"))
    == ["It |fe|ll.| |Why?", "N|o idea."]
}

// Reading a selection depends on this, since it counts the bytes that are drawn before it.
test "the pieces of a paragraph add up to it" (text: Text) {
  for paragraph in paragraphs(text, []) {
    expect paragraph.pieces.map(piece => piece.text).join("") == paragraph.span.of_text(text)
  }
}
