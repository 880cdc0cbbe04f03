// What a hyphen joins is tested by the verdicts that depend on it.
import ./helpers { judged, place_of, story_at, verdict_of }
import ./sheet

test "half of a hyphenated word doesn't bear a quotation out" {
  expect judged("“toxic”", ["It is non-toxic."]) == :misquoted
  expect judged("“sugar”", ["sugar-free"]) == :misquoted
  expect judged("“It is … toxic”", ["It is non-toxic."]) == :misquoted
  expect judged("“toxic”", ["One is non-toxic and one is toxic."]) == :cleared
}

test "half of a hyphenated word doesn't pass for being all that was selected" {
  (article, said) = ("“toxic”", "It is non-toxic.")
  story = story_at(article, [place_of(article, article)], said, place_of("toxic", said))
  expect verdict_of(story) == :misquoted
  expect sheet.entries(story)[0].remarks[0]
    == "Compared with Ann, the quotation has “toxic” for “non-toxic”. Can we print the exact words?"
}

test "half of a word that's hyphenated at a line's end doesn't pass, however little is selected" {
  (article, said) = ("“Toxic,”", "It is non-\ntoxic.")
  story =
    story_at(article, [place_of(article, article)], said, place_of(each(said, "toxic."), said))
  expect verdict_of(story) == :misquoted
  expect sheet.entries(story)[0].remarks[0]
    == "Compared with Ann, the quotation has “Toxic” for “non-toxic”. Can we print the exact words?"
}

test "a hyphen at a line's end is read as it would be within a line" {
  expect judged("“It is non-toxic,”", ["It is non-\ntoxic."]) == :cleared
  expect judged("“Toxic,”", ["It is non-\n\ntoxic."]) == :cleared
  expect judged("“Toxic,”", ["It is non--\ntoxic."]) == :cleared
  expect judged("“contamination”", ["contami-\nnation"]) == :misquoted
}

test "elsewhere a hyphen doesn't matter, and a dash joins nothing" {
  expect judged("“well known”", ["well-known"]) == :cleared
  expect judged("“well-known”", ["well known"]) == :cleared
  for dash in ["--", "—", " - "] {
    expect judged("“safe”", ["It is safe{dash}I tested it."]) == :cleared
  }
}

// What can lie between two words of a source, and whether it makes one word of them.
table Gap          | text: Str              | joins: Bool {
  space            | " "                    | false
  hyphen           | "-"                    | true
  true_hyphen      | "\u{2010}"             | true
  unbroken_hyphen  | "\u{2011}"             | true
  wide_hyphen      | "\u{ff0d}"             | true
  with_word_joiner | "-\u{2060}"            | true
  with_soft_hyphen | "\u{ad}-"              | true
  two_hyphens      | "--"                   | false
  spaced_hyphen    | " - "                  | false
  hanging_hyphen   | "- "                   | false
  en_dash          | "–"                    | false
  em_dash          | "—"                    | false
  at_line_end      | "-\n"                  | true
  padded_break     | "\u{2010} \t\n\u{a0} " | true
  unseen_at_break  | "-\u{200b}\n\u{2060}"  | true
  soft_at_line_end | "\u{ad}\n"             | true
  line_break       | "\n"                   | false
  blank_line       | "-\n \n"               | false
  two_at_line_end  | "--\n"                 | false
  spaced_at_end    | " -\n"                 | false
  dash_at_line_end | "–\n"                  | false
  leading_hyphen   | "\n- "                 | false
  one_on_each_line | "-\n-"                 | false
}

// Four different words, with three gaps between them.
const hyphenable: List<Text> = ["19", "cafe\u{301}", "όχι", "我"]

test "a quotation fails just when it begins, ends or meets an ellipsis at a joining hyphen" (
  gaps: (Gap, Gap, Gap),
  is_narrowly_selected: Bool,
) {
  between = [gaps.0, gaps.1, gaps.2]
  var said = copy hyphenable[0]
  for i, gap in between { said.add("{gap.text}{hyphenable[i + 1]}") }

  // Each bit says whether one of the words is quoted.
  for bits in 1..16 {
    is_quoted = List.filled_by(4, i => (bits >> i) & 1 == 1)
    shown: List<Text> = List.filled_by(4, i => if is_quoted[i] { hyphenable[i] } else { "…" })
    article = "“{shown.join(" ")}”"
    places = shown.filter(word => word != "…").map(word => place_of(word, said))
    excerpt = if is_narrowly_selected {
      places[0].joined(places[places.size - 1])
    } else {
      place_of(said, said)
    }

    story = story_at(article, [place_of(article, article)], said, excerpt)
    splits_word = [0, 1, 2].any(i => between[i].joins and is_quoted[i] != is_quoted[i + 1])
    expect verdict_of(story) == (if splits_word { :misquoted } else { :cleared })
  }
}
