import ./example
import ./helpers {
  asides_of, finished_story, mill, mill_story, passages_of, place_of, put_aside, verdicts,
}
import ./markup
import ./verdict

test "a risky word is only set aside with a reason that has a letter or digit" {
  var story = mill_story()
  for reason in ["", "?", " \u{3164}"] {
    expect set_aside(edit story, Outline(mill), place_of(mill, mill), reason) == :needs_reason
    expect story == mill_story()
  }

  put_aside(edit story, mill, reason: "否")
  expect asides_of(story)
    == ["and it was a pity (否)", "What a town (否)", "It employed 40 people (否)"]
  expect story.facts == mill_story().facts
}

test "a risky word that's underlined or already set aside needs no reason" {
  var story = mill_story()
  put_aside(edit story, "The mill closed in 2009, and it was a pity. What a town.")
  expect passages_of(story) == ["It employed 40 people*"]
  put_aside(edit story, "40", reason: "A guess")
  put_aside(edit story, mill)
  expect asides_of(story)[2..] == ["It employed ()", "40 (A guess)", "people ()"]
}

test "a selection that has no unchecked word changes nothing" {
  var story = finished_story()
  put_aside(edit story, mill, reason: "Again")
  expect story == finished_story()
}

test "a selection that was made in another text changes nothing" {
  var story = finished_story()
  other = mill.replace("town", "dump")
  take_back(edit story, other, place_of(other, other))
  expect story == finished_story()
  story = mill_story()
  expect set_aside(edit story, Outline(other), place_of(other, other), "Opinion") == :outdated
  expect story == mill_story()
}

test "words that lose an underline are unchecked, though they were set aside before it" {
  var story = finished_story()
  pity = markup.underline(edit story, place_of("a pity", mill)) else panic("it fits")
  expect asides_of(story) == ["and it was ()", "What a town ()"]
  markup.remove_fact(edit story, pity)
  expect passages_of(story) == ["a pity"]
}

test "the words that a redrawn underline leaves are unchecked" {
  var story = finished_story()
  markup.redraw(edit story, story.facts[1].id, place_of("40 people", mill))
  expect verdicts(story) == [:cleared, :reworded] and passages_of(story) == ["It employed"]
  markup.redraw(edit story, story.facts[0].id, place_of("2009, and it", mill))
  markup.redraw(edit story, story.facts[0].id, place_of("2009", mill))
  expect passages_of(story) == ["The mill closed in", "and it", "It employed"]
}

test "taking back leaves the claims, and the words outside the selection" {
  var story = finished_story()
  take_back(edit story, mill, place_of("pity. What", mill))
  expect passages_of(story) == ["pity", "What"]
  take_back(edit story, mill, place_of(mill, mill))
  expect passages_of(story) == ["and it was a pity", "What a town"]
  expect verdicts(story) == [:cleared, :cleared]
}

test "no setting aside or taking back changes a finding" (steps: List<(Bool, u8, u8)>) {
  var story = example.harbor_story()
  (before, outline) = (verdict.findings(story), Outline(story.text))
  for (is_taken_back, first, last) in steps {
    all = outline.words
    selection = all[Int(first) % all.size].span.joined(all[Int(last) % all.size].span)
    if is_taken_back {
      take_back(edit story, outline.text, selection)
    } else {
      expect set_aside(edit story, outline, selection, "Opinion") == :done
    }
  }

  expect verdict.findings(story) == before
}
