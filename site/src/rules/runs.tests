test "a text is cut at its sentences and its annotations" {
  annotations = [Span { start: 3, end: 15 }, Span { start: 0, end: 5 }]
  found = lines("It fell. Why?\nNo idea.", annotations)
  expect found.map(it => it.runs.map(run => run.text).join("|"))
    == ["It |fe|ll.| |Why?", "N|o idea."]
}

// Reading a selection depends on this, since it counts the bytes that are drawn before it.
test "the runs of a line add up to it" (text: Text) {
  for line in lines(text, []) {
    expect line.runs.map(run => run.text).join("") == line.span.of_text(text)
  }
}
