import ./helpers { Spacing }

fn leads_in(text: Str) -> List<Lead> {
  in_sources([Source { id: SourceId(1), name: "Records", kind: :document, text }])
}

// Each passage that's found, as its link would have it.
fn found_in(text: Str, typed: Str) -> List<Text> {
  search(leads_in(text), typed).map(it => it.span.of_text(text))
}

// No word begins another.
const drawn_sentences: List<List<Text>> = [
  ["Yesterday", "Dr.", "Ames", "closed", "Tern", "beach."],
  ["Every", "mill", "lost", "40", "workers!"],
  ["Did", "Acme", "Inc.", "President", "Lee", "know?"],
]

test "wherever its lines break, any run of a sentence's words finds all of it" (
  gaps: List<Spacing>,
) {
  var text = "", wholes = List<Text>(), used = 0
  for sentence in drawn_sentences {
    var whole = ""
    for word in sentence {
      whole.add("{word}{(gaps.get(used) else Spacing.line_break).text}")
      used += 1
    }

    text.add(whole)
    wholes.push(whole.trim())
  }

  for i, sentence in drawn_sentences {
    for from in 0..sentence.size {
      for to in from + 1..=sentence.size {
        typed = sentence[from..to].join(" ")
        expect found_in(text, typed) == [wholes[i]]
        expect likely(leads_in(text), typed, []).map(it => it.text) == [wholes[i]]
      }
    }
  }
}

test "a long table gives one row, or two if the words lie on both sides of a break" {
  rows = List.filled_by(each(16, 300), i => "Lot {1000 + i} held by owner{i}x")
  text = rows.join("\n")
  for i in [0, 1, rows.size / 2, rows.size - 1] {
    expect found_in(text, "Lot {1000 + i}") == [rows[i]]
    if i > 0 {
      expect found_in(text, "owner{i - 1}x Lot {1000 + i}") == [rows[i - 1..=i].join("\n")]
    }
  }

  expect found_in("{text}\n\nThe end.", "owner{rows.size - 1}x The end") == []
}

test "a sentence of fifteen lines is still offered whole" {
  text = "{List.filled_by(15, i => "word{i}x").join("\n")}."
  expect found_in(text, "word0x word14x") == [text]
}

test "a date or a time is found by any of its parts, and by all of them" {
  (parts, mark) = (["17", "04", "2009"], each("/", ".", ":", "-"))
  text = "It ended on {parts.join(mark)}."
  for from in 0..3 {
    for to in from + 1..=3 { expect found_in(text, parts[from..to].join(mark)) == [text] }
  }
}

test "a number isn't found by its last digits" {
  for typed in ["300", "5", "009"] {
    expect found_in("It paid 1,300 or 4.5 on 3/4/2009.", typed) == []
  }
}
