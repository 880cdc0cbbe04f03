import ./example { place_of }
import ./helpers { mill_story, passages_of, story_of }
import ./story { Aside }

fn passages_in(article: Str, underlined: [Str] = []) -> List<Text> {
  passages_of(story_of(article, underlined, "Yes."))
}

test "the risky passages come first, and each group is in the article's order" {
  expect passages_of(mill_story()) == ["It employed 40 people*", "and it was a pity", "What a town"]
  expect passages_in("One. Then 2. Three. “Four.”") == ["Then 2*", "Four*", "One", "Three"]
}

test "a passage ends at an underline or with its sentence, but not at one line break" {
  expect passages_in("The old\nmill shut for good.\n\nA heading\n\nAsk Dr. Ames.", underlined: [
    "shut",
  ]) == ["The old\nmill", "for good", "A heading", "Ask Dr. Ames"]
}

test "a digit in any script is risky, and a spelled-out number isn't" {
  expect passages_in("Forty left. The B52 left. Then ٤٠ left.")
    == ["The B52 left*", "Then ٤٠ left*", "Forty left"]
}

test "only the quoted words of an interrupted quotation are risky" {
  expect passages_in("“If it rains,” she said, “I go.”", underlined: ["If it rains", "I go"])
    == ["she said"]
}

test "the title doesn't count, and nor does a word with no letter or digit" {
  expect passages_in("It fell & rose %.\n\n* * * $", underlined: ["It fell", "rose"]) == []
  expect passages_in("") == []
}

test "a passage keeps the signs that touch it, unless they're underlined" {
  expect passages_in("-$2 million is 6½%.") == ["-$2 million is 6½%*"]
  expect passages_in("It cost $2 million.", underlined: ["It cost $"]) == ["2 million*"]
}

test "a risky word that was saved with no reason is unchecked" {
  var story = mill_story()
  reason = each("", "?", "\u{3164}", "Opinion")
  story.asides = [Aside { span: place_of(story.text, story.text), reason }]
  expect passages_of(story).join("|") == if reason == "Opinion" { "" } else { "40*" }
}
