import ./helpers { Spacing, disputed, disputed_story, place_of, story_of, verdict_of, verdicts }
import ./markup
import ./story { Scope }
import ./verdict { Verdict }
import ./words

// Returns what's underlined afterward, with a star on each claim that has to be checked again.
fn revised(before: Str, underlined: [Str], after: Str) -> List<Text> {
  var story = Story("", before)
  for part in underlined { _ = markup.underline(edit story, place_of(part, before)) }

  revise_article(edit story, "", after)
  story.facts.map(
    it => "{it.span.of_text(after)}{if it.earlier_wording is none { "" } else { "*" }}"
  )
}

test "claims follow their sentences when text is added or moved" {
  expect revised("It fell. We ran.", ["It fell", "We ran"], "Café news. We ran.\nIt fell.")
    == ["We ran", "It fell"]
  expect revised("No. Yes. No.", ["No."], "Well. No. Yes. No.") == ["No."]
}

test "a claim is checked again if any of its sentence changes" {
  expect revised("It fell 40 feet. We ran.", ["fell 40 feet", "ran"], "It fell 90 yards. We ran.")
    == ["fell 90 yards*", "ran"]
  expect revised("It is safe.", ["safe"], "It is not safe.") == ["safe*"]
  expect revised("It is safe.", ["safe"], "It is unsafe.") == ["unsafe*"]
}

test "a claim that's cut is dropped" {
  expect revised("It fell. We ran.", ["It fell.", "We ran."], "We ran.") == ["We ran."]
}

fn text_of(picks: [u8]) -> Text {
  parts = ["a", "é", "B", " ", " ", ". ", "\n", "“", "1", "’"]
  picks.map(pick => parts[Int(pick) % parts.size]).join("")
}

test "after any edit, underlines are apart, and none changes unnoticed" (
  first: List<u8>,
  second: List<u8>,
  shared: List<u8>,
) {
  (before, after) = (text_of(first + shared), text_of(shared + second))
  var story = Story("", before)
  for span in prose.click_sentences(before) { _ = markup.underline(edit story, span) }
  earlier = copy story
  revise_article(edit story, "", after)
  for i, fact in story.facts {
    expect fact.span.fits(after) and (i == 0 or story.facts[i - 1].span.end <= fact.span.start)
    was = earlier.fact(fact.id) else panic("no claim is added")
    expect fact.earlier_wording is not none or fact.span.of_text(after) == was.span.of_text(before)
  }
}

test "a claim is checked again if its sentence changes on another line" {
  before = "The town’s last paper mill\nclosed in 2009."
  expect revised(before, ["closed in 2009."], before.replace("mill", "mill never"))
    == ["closed in 2009.*"]
  expect revised(before, ["paper mill"], before.replace("closed", "opened")) == ["paper mill*"]
}

test "an edit to the sentence or the heading above a claim leaves it alone" {
  mill = "The mill closed in 2009."
  expect revised("It rained.\n{mill}", [mill], "It snowed.\n{mill}") == [mill]
  expect revised("Hard times\n\n{mill}", [mill], "Good times\n\n{mill}") == [mill]
}

table Ending  | mark: Str | stop: Str | gap: Str {
  full_stop   | ""        | "."       | " "
  at_line_end | ""        | "."       | "\n"
  question    | "“"       | "?”"      | "\n"
  paragraph   | ""        | "!"       | "\n\n"
  heading     | ""        | ""        | "\n \n"
}

type Rewrite = adds | replaces | drops
type Which = Int where 0 <= it <= 2
type Place = Int where 0 <= it <= 3

// No word comes twice, or is part of another.
const drawn_sentences: List<List<Text>> = [
  ["Yesterday", "Dr.", "Ames", "resigned"],
  ["Every", "mill", "lost", "40"],
  ["Ask", "why", "Tom", "wasn’t"],
]

fn laid_out(sentences: [List<Text>], endings: [Ending], gaps: [Spacing]) -> Text {
  var text = ""
  for i, sentence in sentences {
    ending = endings.get(i) else Ending.at_line_end
    text.add(ending.mark)
    for j, word in sentence {
      if j > 0 {
        text.add((gaps.get(4 * i + j - 1) else Spacing.line_break).text)
      }

      text.add(word)
    }

    text.add("{ending.stop}{ending.gap}")
  }

  text
}

test "wherever either draft's lines break, a claim is reworded just when its sentence is" (
  claimed: Which,
  underlined: Place,
  edited: Which,
  at: Place,
  rewrite: Rewrite,
  endings: List<Ending>,
  old_gaps: List<Spacing>,
  new_gaps: List<Spacing>,
) {
  var story = Story("", laid_out(drawn_sentences, endings, old_gaps))
  word = drawn_sentences[claimed][underlined]
  _ = markup.underline(edit story, place_of(word, story.text))
  var draft = copy drawn_sentences
  match rewrite {
    :adds => draft[edited].insert(at + 1, "never")
    :replaces => draft[edited][at] = "Nobody"
    :drops => _ = draft[edited].remove(at)
  }

  // A sentence that has lost its first word still begins with a capital.
  if rewrite == :drops and at == 0 { draft[edited][0] = draft[edited][0].upper_ascii() }
  revise_article(edit story, "", laid_out(draft, endings, new_gaps))
  if story.facts.is_empty() {
    expect not story.text.contains(word)
  } else if edited == claimed {
    ending = endings.get(claimed) else Ending.at_line_end
    expect story.facts[0].earlier_wording
      == "{ending.mark}{drawn_sentences[claimed].join(" ")}{ending.stop}"
  } else {
    expect story.facts[0].earlier_wording is none
  }
}

test "a claim that has moved word for word isn't crowded out by the one whose place it took" {
  (cut, moved) = ("Dogs bark loudly", "Nobody came")
  middle = "The river rose all through the long wet night."
  expect revised("{cut}. {middle} {moved}.", [cut, moved], "{moved}. {middle}") == [moved]
}

type Fate = stays | moves_to_end | is_edited | is_cut

test "however sentences are moved, edited or cut, a claim that's kept is still contradicted" {
  for n in 0..256 {
    fates = [n % 4, n / 4 % 4, n / 16 % 4, n / 64].map(digit => Fate.all[digit])
    var story = disputed_story(), body = List<Text>(), ending = List<Text>()
    ids = story.facts.map(fact => fact.id)
    for i, sentence in disputed {
      match fates[i] {
        :stays => body.push(sentence)
        :moves_to_end => ending.push(sentence)
        :is_edited => body.push(sentence.replace(".", " again."))
        :is_cut => {}
      }
    }

    revise_article(edit story, "", (body + ending).join(" "))
    expect verdicts(story).all(it => it == :contradicted)
    for i, sentence in disputed {
      fact = story.fact(ids[i])
      wording = fact.map(it => it.span.of_text(story.text)) else ""
      if fates[i] is :stays | :moves_to_end {
        expect wording == sentence and fact?.earlier_wording is none
      } else if fates.all(fate => fate is :stays | :is_edited) {
        expect wording == sentence.replace(".", " again.") and fact?.earlier_wording == sentence
      } else {
        // Among moves and cuts, the diff may lose an edited sentence, or take another for it.
        expect fact is none or fact?.earlier_wording == sentence
      }
    }
  }
}

test "a second draft still shows the wording that was checked" {
  var story = disputed_story()
  revise_article(edit story, "", story.text.replace("three", "four"))
  revise_article(edit story, "", story.text.replace("four", "five"))
  expect story.facts[0].earlier_wording == disputed[0]
}

test "a claim is checked again if its sentence changes on the other side of an abbreviation" {
  before = "Police charged Acme Inc. Chairman Lee with fraud."
  expect revised(before, ["Lee with fraud."], before.replace("charged", "never charged"))
    == ["Lee with fraud.*"]
}

test "the choice of what to compare stays through a new draft and a redrawn underline" {
  var story = disputed_story()
  id = story.facts[0].id
  markup.set_scope(edit story, id, :all_words)
  revise_article(edit story, "", "It rained.\n\n{story.text.replace("three", "four")}")
  markup.redraw(edit story, id, place_of("four trustees", story.text))
  expect story.facts[0].span.of_text(story.text) == "four trustees"
  expect story.facts.map(fact => fact.scope)
    == [:all_words, :whole_quotation, :whole_quotation, :whole_quotation]
}

test "the middle of a quotation is checked again if its speaker changes" {
  spoken = "“We tested it. It was safe. We swam,” Bell said."
  article = "It rained. {spoken} The mill closed."
  (part, replacement, expected) = each(
    ("Bell", "Cole", Verdict.reworded),
    ("rained", "snowed", Verdict.cleared),
    ("closed", "opened", Verdict.cleared),
  )
  var story = story_of(article, ["It was safe."], "We tested it. It was safe. We swam.")
  expect verdict_of(story) == :cleared
  revise_article(edit story, "", article.replace(part, replacement))
  expect verdict_of(story) == expected
  if expected == :reworded { expect story.facts[0].earlier_wording == spoken }
}

// The sentences that one quotation runs over, in which just the quoted words end in capitals.
const long_quotations: List<List<Text>> = [
  ["Bell said, “WE TESTED.", "THAT HELD.", "KIDS SWAM,” and left."],
  ["‘WE TESTED.", "THAT HELD,’ Bell said, ‘FOR NOW.", "KIDS SWAM.’"],
  ["\"WE TESTED.", "\n\nTHAT HELD.", "KIDS SWAM,\" Bell said."],
  ["“WE TESTED,” Bell said.", "Then he added, “anD SWAM.”"],
  ["\n\nTHAT HELD.", "KIDS SWAM,” Bell said."],
  ["« WE TESTED.", "KIDS SWAM.", "» Bell said."],
]

test "an edit counts just in a claim's own sentence, or in those of a quotation that it's part of" {
  set_time_limit(120s)
  scope = each(Scope.whole_quotation, Scope.quoted_words, Scope.all_words)
  sentences =
    ["Rain fell."] + long_quotations[each(0..long_quotations.size)] + ["Mills “shut” later."]
  article = sentences.join(" ")
  all = List
    .filled_by(sentences.size, i => i)
    .flat_map(i => words.spans(sentences[i]).map(word => (i, word.of_text(sentences[i]))))
  spans = words.spans(article)
  for u, (claimed, underlined) in all {
    is_quoted = underlined.bytes[underlined.size - 1] is 'A'..='Z'
    for e, (edited, _) in all {
      var story = Story("", article)
      id = markup.underline(edit story, spans[u]) else panic("it fits")
      markup.set_scope(edit story, id, scope)
      revise_article(edit story, "", "{article[..spans[e].end]} too{article[spans[e].end..]}")
      counts = edited == claimed or (is_quoted and 0 < edited < sentences.size - 1)
      expect (story.facts[0].earlier_wording is not none) == counts
    }
  }
}
