import ./asides
import ./helpers { mill_story, passages_of, place_of, story_of }
import ./markup
import ./revision
import ./story { Aside }
import ./story_file
import ./words

fn passages_in(article: Str, underlined: [Str] = []) -> List<Text> {
  passages_of(story_of(article, underlined, "Yes."))
}

test "the risky passages come first, and each group is in the article's order" {
  expect passages_of(mill_story()) == ["It employed 40 people*", "and it was a pity", "What a town"]
  expect passages_in("One. Then 2. Three. “Four.”") == ["Then 2*", "“Four.”*", "One", "Three"]
}

test "a passage ends at an underline or with its sentence, but not at one line break" {
  expect passages_in("The old\nmill shut for good.\n\nA heading\n\nAsk Dr. Ames.", underlined: [
    "shut",
  ]) == ["The old\nmill", "for good", "A heading", "Ask Dr. Ames"]
}

test "a digit in any script is risky, and a spelled-out number isn't" {
  expect passages_in("Forty left. The B52 left. Then ٤٠ left.")
    == ["The B52 left*", "Then ٤٠ left*", "Forty left"]
}

test "only the quoted words of an interrupted quotation are risky" {
  expect passages_in("“If it rains,” she said, “I go.”", underlined: ["If it rains", "I go"])
    == ["she said"]
}

test "the title doesn't count, and nor does a word with no letter or digit" {
  expect passages_in("It fell & rose %.\n\n* * * $", underlined: ["It fell", "rose"]) == []
  expect passages_in("") == []
}

test "a passage keeps the signs that touch it, unless they're underlined" {
  expect passages_in("-$2 million is 6½%.") == ["-$2 million is 6½%*"]
  expect passages_in("It cost $2 million.", underlined: ["It cost $"]) == ["2 million*"]
}

test "a passage has both marks of a quotation that's wholly in it" {
  (opening, closing) = each(
    ("“", "”"),
    ("\"", "\""),
    ("‘", "’"),
    ("'", "'"),
    ("„", "“"),
    ("« ", " »"),
    ("»", "«"),
    ("「", "」"),
  )
  first = "{opening}We swam,{closing} Bell said"
  last = "Bell said, {opening}It cost $2!{closing}"
  expect passages_in("{first}.") == ["{first}*"] and passages_in(last) == ["{last}*"]
}

test "so it does of a quotation inside another, and of half of one that's interrupted" {
  expect passages_in("“I left. ‘Go,’ he said. I went.”") == ["I left*", "‘Go,’ he said*", "I went*"]
  expect passages_in("“If it rains,” she said, “I go.”", underlined: ["I go"])
    == ["“If it rains,” she said*"]
}

test "a passage takes no mark that's underlined, or that belongs to other words" {
  expect passages_in("He said “we swam” twice.", underlined: ["He said “"]) == ["we swam” twice*"]
  expect passages_in("“We swam far,” he said.", underlined: ["far"]) == ["We swam*", "he said"]
  expect passages_in("“Go.” We swam,” he said.") == ["“Go.”*", "We swam,” he said*"]
  expect passages_in("“We swam.\n“It was cold.”") == ["We swam*", "“It was cold.”*"]
}

type Bit = Int where 0 <= it <= 13

const bits: List<Text> = [
  "“", "”", "‘", "’", "\"", "'", "«", "»", " ", "We", "40", "$", ". ", "\n\n",
]

// Drawing the article depends on this.
test "whatever the marks, the stretches are in order and share nothing" (chosen: List<Bit>) {
  story = Story("Story", chosen.map(bit => bits[bit]).join(""))
  all = stretches(annotations_of(story), Outline(story.text))
  for i, stretch in all {
    expect stretch.span.fits(story.text) and (i == 0 or all[i - 1].span.end <= stretch.span.start)
  }
}

test "a risky word that was saved with no reason is unchecked" {
  var story = mill_story()
  reason = each("", "?", "\u{3164}", "Opinion")
  story.asides = [Aside { span: place_of(story.text, story.text), reason }]
  expect passages_of(story).join("|") == if reason == "Opinion" { "" } else { "40*" }
}

fn risky_in(article: Str, selected: Str, underlined: [Str] = []) -> List<Text> {
  annotations = annotations_of(story_of(article, underlined, "Yes."))
  needing_reason(annotations, Outline(article), place_of(selected, article))
    .map(it => it.of_text(article))
}

test "a risky stretch ends at any other word, and with its sentence or its quotation" {
  article = "“We were lied to,” said Bell, 54. “All of us.” 12 left, “sad” “and poor” 3 times."
  expect risky_in(article, article)
    == ["We were lied to", "54", "All of us", "12", "sad", "and poor", "3"]
  expect risky_in(article, "were lied to,” said", underlined: ["lied"]) == ["were", "to"]
  expect risky_in("It was 2009. 40% got $1.2, 3 or 4.", "2009. 40% got $1.2, 3")
    == ["2009", "40%", "$1.2, 3"]
}

// Reading a selection depends on this, since it counts the bytes that are drawn before it.
test "the parts of a run add up to it" (text: Text, from: u8, size: u8) {
  var story = Story("Story", "{text} a+b $1. {text}")
  if words.spans(story.text).get(from % 4) is some(word) { story.asides = [Aside { span: word }] }
  run = Span { start: 0, end: size }.shifted(from % 8)
  parts = cut(stretches(annotations_of(story), Outline(story.text)), run)
  for i, part in parts {
    expect part.span.start == (if i == 0 { run.start } else { parts[i - 1].span.end })
  }

  expect parts.is_empty() or parts[parts.size - 1].span.end == run.end
}

// The rest of this file is a slow model, written from the rules in README.md. It builds each draft
// from words, so it knows its sentences and quotations without looking for them. Only where the
// underlines lie is taken from the story.
const model_sentences: List<Text> = [
  "What a town",
  "What a poor town",
  "It employed 40 people",
  "We left",
  "Café owners swam",
]

type Few = Int where 0 <= it <= 4
type Place = Int where 0 <= it <= 23

table Reason | text: Str {
  blank      | ""
  query      | "?"
  title      | "A title"
  opinion    | "Opinion"
}

data Line { sentence: Few, is_wrapped: Bool }

// The sentences from `opens` up to `closes` are in quotation marks.
data Draft { lines: List<Line>, opens: Few = 0, closes: Few = 0 }

data ModelWord { span: Span, line: Int, is_risky: Bool, reason: Text? = none }

// `sentences` has each one with its marks, and with single spaces.
data Model { text: Text = "", sentences: List<Text> = [], words: List<ModelWord> = [] }

type Step =
  | set_aside(Place, Place, Reason)
  | take_back(Place, Few)
  | underline(Place, Few)
  | remove(Few)
  | redraw(Few, Place, Few)
  | insert(Few, Line)
  | cut(Few)
  | move_to_top(Few)
  | rewrap(Few)
  | quote(Few, Few)

fn model_of(draft: Draft) -> Model {
  var model = Model {}
  closes = min(draft.closes, draft.lines.size)
  for i, line in draft.lines {
    is_quoted = draft.opens <= i < closes
    opening = if is_quoted and i == draft.opens { "“" } else { "" }
    closing = if is_quoted and i == closes - 1 { ".”" } else { "." }
    model.sentences.push("{opening}{model_sentences[line.sentence]}{closing}")
    model.text.add("{if i == 0 { "" } else { " " }}{opening}")
    for j, word in model_sentences[line.sentence].split(' ').list() {
      if j > 0 {
        model.text.add(if line.is_wrapped { " \n" } else { " " })
      }

      span = Span { start: model.text.size, end: model.text.size + word.size }
      model.words.push(ModelWord { span, line: i, is_risky: is_quoted or word == "40" })
      model.text.add(word)
    }

    model.text.add(closing)
  }

  model
}

fn copies_of(sentence: Str, model: Model) -> List<Int> {
  List.filled_by(model.sentences.size, i => Int(i)).filter(i => model.sentences[i] == sentence)
}

fn next_model(earlier: Model, draft: Draft) -> Model {
  var model = model_of(draft)
  for line, sentence in copy model.sentences {
    (before, after) = (copies_of(sentence, earlier), copies_of(sentence, model))
    if before.size != after.size { continue }
    paired = before[after.find(line) else panic("it's one of them")]
    var reasons = earlier.words.filter(it => it.line == paired).map(it => it.reason)
    for edit word in model.words {
      if word.line != line { continue }
      reason = reasons.remove(0)
      if not (word.is_risky and reason == "") { word.reason = reason }
    }
  }

  model
}

fn Model.selection(self, from: Int, more: Int) -> Span {
  first = from % @words.size
  @words[first].span.joined(@words[min(first + more, @words.size - 1)].span)
}

fn is_underlined(story: Story, word: ModelWord) -> Bool {
  story.facts.any(fact => fact.span.covers(word.span))
}

fn set_aside_in_both(edit story: Story, edit model: Model, span: Span, reason: Reason) {
  chosen = model.words.filter(
    it => span.covers(it.span) and it.reason is none and not is_underlined(story, it)
  )
  has_reason = reason is :title | :opinion
  is_refused = chosen.any(it => it.is_risky) and not has_reason
  facts = copy story.facts
  outcome = asides.set_aside(edit story, Outline(model.text), span, reason.text)
  expect outcome == (if is_refused { :needs_reason } else { :done }) and story.facts == facts
  for edit word in model.words {
    if chosen.has(word) and not is_refused {
      word.reason = if has_reason { reason.text } else { "" }
    }
  }
}

fn take_step(edit story: Story, edit model: Model, edit draft: Draft, step: Step) {
  (count, earlier) = (draft.lines.size, copy draft)
  match step {
    :set_aside(from, more, reason) =>
      set_aside_in_both(edit story, edit model, model.selection(from, more), reason)
    :take_back(from, more) => {
      span = model.selection(from, more)
      asides.take_back(edit story, model.text, span)
      for edit word in model.words {
        if span.covers(word.span) { word.reason = none }
      }
    }
    :underline(from, more) => _ = markup.underline(edit story, model.selection(from, more))
    :remove(at) => if story.facts.get(at)?.id is some(id) { markup.remove_fact(edit story, id) }
    :redraw(at, from, more) => if story.facts.get(at)?.id is some(id) {
      markup.redraw(edit story, id, model.selection(from, more))
    }
    :insert(at, line) => draft.lines.insert(min(at, count), line)
    :cut(at) => if count > 1 { _ = draft.lines.remove(at % count) }
    :move_to_top(at) => {
      line = draft.lines.remove(at % count)
      draft.lines.insert(0, line)
    }
    :rewrap(at) => draft.lines[at % count].is_wrapped = not draft.lines[at % count].is_wrapped
    :quote(opens, closes) => draft = Draft { ..draft, opens, closes }
  }

  if draft != earlier {
    model = next_model(model, draft)
    revision.revise_article(edit story, "Story", model.text)
  }

  for edit word in model.words {
    if is_underlined(story, word) { word.reason = none }
  }
}

fn model_passages(story: Story, model: Model) -> List<Text> {
  var runs = List<List<ModelWord>>(), open_line: Int? = none
  for word in model.words {
    is_unchecked = word.reason is none and not is_underlined(story, word)
    if is_unchecked and open_line != word.line { runs.push([]) }
    if is_unchecked { runs[runs.size - 1].push(word) }
    open_line = if is_unchecked { word.line } else { none }
  }

  runs.sorted_by(run => not run.any(it => it.is_risky)).map(run => {
    star = if run.any(it => it.is_risky) { "*" } else { "" }
    (start, end) = (run[0].span.start, run[run.size - 1].span.end)
    is_whole_quotation = model.text[..start].ends_with("“") and model.text[end..].starts_with(".”")
    if is_whole_quotation {
      "“{model.text[start..end]}.”{star}"
    } else {
      "{model.text[start..end]}{star}"
    }
  })
}

fn reason_in(state: State) -> Text? {
  :set_aside(reason) = state else return none
  if reason == "?" { "" } else { reason }
}

test "whatever a checker does, each word is in the model's state" (
  first: Reason,
  steps: List<Step>,
) {
  var draft = Draft { lines: [0, 3, 0, 4, 2].map(sentence => Line { sentence, is_wrapped: false }) }
  var model = model_of(draft)
  var story = Story("Story", model.text)
  for step in [Step.set_aside(0, 12, first)] + steps {
    take_step(edit story, edit model, edit draft, step)
    expect Outline(story.text).words.map(word => reason_in(state_of(annotations_of(story), word)))
      == model.words.map(word => word.reason)
    expect passages_of(story) == model_passages(story, model)
    expect story_file.decode(story_file.encode(story)) == story
  }
}
