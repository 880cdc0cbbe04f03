fn click_texts(text: Str) -> List<Text> { click_sentences(text).map(span => span.of_text(text)) }

fn selected(text: Str, start: Size, end: Size) -> Text? {
  (try whole_words(text, Span { start, end })).of_text(text)
}

test "a click's sentence ends at a stop, or at the end of its line" {
  expect click_texts("It fell. “Why?” Nobody knew\n\n  The end")
    == ["It fell.", "“Why?”", "Nobody knew", "The end"]
  expect click_texts(" \n") == []
}

test "titles, initials, figures and ellipses don't end a sentence" {
  expect click_texts("Dr. J. Ames paid $4.5 to the U.S. Navy. “No!” he said . . . I won 3. So")
    == ["Dr. J. Ames paid $4.5 to the U.S. Navy.", "“No!” he said . . . I won 3.", "So"]
}

test "a selection grows to whole words, and drops the spaces at its ends" {
  expect selected("it was unsafe here", 9, 14) == "unsafe"
  expect selected("it was unsafe here", 2, 8) == "was unsafe"
  expect selected("a , b", 1, 4) is none
}

test "sentences leave out no word" (text: Text) {
  expect click_texts(text).flat_map(sentence => words.keys(sentence)) == words.keys(text)
}

fn verdict_texts(text: Str) -> List<Text> {
  verdict_sentences(text).map(span => span.of_text(text))
}

test "a verdict's sentence ends at closing punctuation or a blank line, but not at a line break" {
  expect verdict_texts("News\n \nThe mill\nclosed.\u{a0}\n„Why?“\nAsk Dr.\nAmes. 好。\nThe end")
    == ["News", "The mill\nclosed.", "„Why?“", "Ask Dr.\nAmes.", "好。", "The end"]
  expect verdict_texts("It wasn’t. It’s “safe”.\nIt fell (twice). So").size == 4
}

test "a verdict's sentence runs past a rarer title, and one that follows a bracket or a dash" {
  expect verdict_texts("We met Rev. Ames (Dr. Lee’s son)—J. Ames. It rained.")
    == ["We met Rev. Ames (Dr. Lee’s son)—J. Ames.", "It rained."]
}

// Names as a news story has them, each with a stop that doesn't end the sentence.
const abbreviated_names: List<Text> = [
  "Acme Inc. Chairman Lee", "Ford Motor Co. President Ames", "Sony Corp. Europe", "Tern Ltd. UK",
  "Warner Bros. Pictures", "King Jr. Boulevard", "Ames Sr. Hall", "the Main Ave. Bridge",
  "Sunset Blvd. East", "the State Dept. Press Office", "Ft. Worth", "Sens. Lee and Ames",
  "Asst. Chief Lee", "Brig. Gen. Ames", "the No. 2 official", "Sep. 3", "Mar. 14", "Fig. 4",
  "pp. 10 and 11", "Rs. 500",
]

test "a verdict's sentence isn't ended by an abbreviation, wherever its lines break" {
  for name in abbreviated_names {
    for gap in [" ", "\n"] {
      sentence = "They never named {name} at all.".replace(" ", gap)
      expect verdict_texts("It rained. {sentence} No. It snowed.")
        == ["It rained.", sentence, "No.", "It snowed."]
    }
  }
}
