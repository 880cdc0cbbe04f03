import ./drawn_quotations { Interruption, Interruptions, MarkStyle, Spoken }
import ./helpers {
  cite, judged, place_of, story_at, story_claiming, story_of, verdict_of, verdicts,
}
import ./markup
import ./prose
import ./sheet
import ./span { Span }
import ./story { Scope }
import ./words

// The first claim's finding, once the checker has chosen what to compare.
fn chosen(take story: Story, scope: Scope) -> Finding {
  id = story.facts[0].id
  markup.set_scope(edit story, id, scope)
  findings(story)[0]
}

test "two sources clear a claim, until one turns out to repeat the other" {
  var story = story_claiming("It fell.")
  expect verdict_of(story) == :unconfirmed
  (log, _) = cite(edit story, "It fell")
  expect verdict_of(story) == :thin
  (blog, _) = cite(edit story, "Down it came")
  expect verdict_of(story) == :cleared
  markup.set_provenance(edit story, blog, :repeats(log))
  expect verdict_of(story) == :thin
  story.facts[0].is_one_origin_enough = true
  expect verdict_of(story) == :cleared
  markup.set_provenance(edit story, log, :repeats(blog))
  expect verdict_of(story) == :unconfirmed
}

test "a contradiction needs an answer in words, and is never a confirmation" {
  var story = story_claiming("It fell.")
  _ = cite(edit story, "It fell")
  (_, denial) = cite(edit story, "It stands", stance: :contradicts)
  markup.answer(edit story, denial, " \u{a0}\n")
  expect verdict_of(story) == :contradicted
  markup.answer(edit story, denial, "That was written the day before.")
  expect verdict_of(story) == :thin
}

test "every quotation has to be in a supporting excerpt" {
  var story = story_claiming("She said “run” and he said “stay put.”")
  _ = cite(edit story, "Run!")
  _ = cite(edit story, "Stay here.")
  (_, denial) = cite(edit story, "I never said stay put.", stance: :contradicts)
  markup.answer(edit story, denial, "It's on the tape.")
  expect verdict_of(story) == :misquoted
  _ = cite(edit story, "Just stay put.")
  expect verdict_of(story) == :cleared
}

test "an underline that leaves out the marks is still a quotation" {
  var story = Story("", "He said \"it was safe\" twice.")
  _ = markup.underline(edit story, Span { start: 12, end: 20 })
  _ = cite(edit story, "it was unsafe")
  expect findings(story)[0].quotes == [QuoteResult { text: "it was safe", passes: false }]
  expect chosen(story, :quoted_words).quotes == [QuoteResult { text: "was safe", passes: false }]
}

test "an editor's words in brackets have to be in the excerpt" {
  expect judged("“[The mayor] lied,” he said.", ["He lied."]) == :misquoted
  expect judged("“[The mayor] lied,” he said.", ["The mayor lied."]) == :cleared
}

test "each sentence of a quotation is judged on all of it" {
  (article, halves) =
    ("“I signed it. I regret it,” he said.", ["“I signed it.", "I regret it,” he said."])
  altered = story_of(article, halves, "I signed it. They say I regret it.")
  expect verdicts(altered) == [:misquoted, :misquoted]
  expect sheet.entries(altered).map(entry => entry.remarks[0]) == List.filled(
    2,
    "Compared with Ann, the quotation leaves out “They say”. Can we print the exact words?",
  )
  expect verdicts(story_of(article, halves, "I signed it. I regret it.")) == [:cleared, :cleared]
}

test "a piece of an interrupted quotation is judged on all of it, and its attribution on none" {
  found = findings(story_of("“We will,” he said, “pay.”", ["he said", "pay"], "We will never pay."))
  expect found[0].verdict == :cleared and found[0].quotes == []
  expect found[1].verdict == :misquoted
}

// An article that has one quotation, with where each of its pieces lies.
data Quoting { article: Text, pieces: List<Span> }

fn quoting(marks: MarkStyle, first: Spoken, interruptions: [Interruption]) -> Quoting {
  var article = "It rained. {marks.open}"
  var pieces: List<Span> = [Span { start: 0, end: first.words.size }.shifted(article.size)]
  article.add(first.words)
  for it in interruptions {
    article.add("{it.before.breaks_off.replace("#", marks.close)}{it.attribution.words}")
    article.add(it.after.resumes.replace("#", marks.open))
    pieces.push(Span { start: 0, end: it.rest.words.size }.shifted(article.size))
    article.add(it.rest.words)
  }

  Quoting { article: "{article}.{marks.close} The mill closed.", pieces }
}

// Every run of whole words.
fn possible_underlines(article: Str) -> List<Span> {
  all = words.spans(article)
  all.flat_map(
    first => all.filter(last => last.start >= first.start).map(last => first.joined(last))
  )
}

fn finding_for(article: Str, underline: Span, said: [Text]) -> Finding {
  excerpt = said.join(" ")
  findings(story_at(article, [underline], excerpt, Span { start: 0, end: excerpt.size }))[0]
}

test "however little of a quotation is underlined, only the whole of it clears the claim" (
  marks: MarkStyle,
  first: Spoken,
  interruptions: Interruptions,
  gap: u8,
) {
  set_time_limit(120s)
  Quoting { article, pieces } = quoting(marks, first, interruptions)
  said = pieces.flat_map(piece => words.keys(piece.of_text(article)))
  var altered = copy said
  altered.insert(1 + Int(gap) % (said.size - 1), "never")
  for underline in possible_underlines(article) {
    is_quoted = pieces.any(piece => piece.overlaps(underline))
    expect finding_for(article, underline, said).verdict == :cleared
    expect finding_for(article, underline, altered).verdict
      == (if is_quoted { :misquoted } else { :cleared })
  }
}

test "an underline that has only a quotation's punctuation has no quotation" {
  story = story_of("“We will,” he said, “…pay.”", [",” he said, “…"], "We will never pay.")
  expect findings(story)[0].quotes == []
}

test "a quotation can't be shared out between two excerpts" {
  var story = story_of("“I signed it. I regret it.”", ["I signed it."], "I signed it.")
  _ = cite(edit story, "I regret it.")
  expect verdicts(story) == [:misquoted]
}

test "the checker can compare just the words beside an editor's brackets" {
  story = story_of("“They was [sic] late,” he said.", ["They was"], "They was late.")
  expect verdict_of(story) == :misquoted and not findings(story)[0].is_partial
  finding = chosen(story, :quoted_words)
  expect finding.verdict == :cleared and finding.is_partial
}

test "the checker can compare words that have no marks" {
  article = "We never dumped waste."
  story = story_of(article, [article], "We dumped waste.")
  expect verdict_of(story) == :cleared and chosen(story, :quoted_words).quotes == []
  finding = chosen(story, :all_words)
  expect finding.verdict == :misquoted and not finding.is_partial
  expect finding.quotes == [QuoteResult { text: article, passes: false }]
}

test "each choice compares its own words, and is partial just when quoted ones are left out" (
  marks: MarkStyle,
  first: Spoken,
  interruptions: Interruptions,
  ends: (u8, u8),
  scope: Scope,
) {
  Quoting { article, pieces } = quoting(marks, first, interruptions)
  all = words.split(article)
  (one, other) = (all[Int(ends.0) % all.size], all[Int(ends.1) % all.size])
  underline = one.span.joined(other.span)
  quoted = all.filter(word => pieces.any(piece => piece.overlaps(word.span)))
  both = quoted.filter(word => word.span.overlaps(underline))
  expected = match scope {
    :whole_quotation => if both.is_empty() { both } else { quoted }
    :quoted_words => both
    :all_words => all.filter(word => word.span.overlaps(underline))
  }

  finding = chosen(story_at(article, [underline], "No", Span { start: 0, end: 2 }), scope)
  expect finding.quotes.flat_map(quote => words.keys(quote.text)) == expected.map(word => word.key)
  expect finding.quotes.size == min(expected.size, 1)
  expect (finding.verdict == :cleared) == expected.is_empty()
  expect finding.is_partial == (scope != :whole_quotation and 0 < both.size < quoted.size)
}

// The verdict on a claim that has all it needs, once its contradiction is given this answer.
fn answered(answer: Str) -> Verdict {
  var story = story_of("It fell.", ["It fell."], "It fell.")
  (_, denial) = cite(edit story, "It stands", stance: :contradicts)
  markup.answer(edit story, denial, answer)
  verdict_of(story)
}

test "an answer needs a letter or a digit, in any script" {
  for answer in ["?", "…", "\u{200b}"] { expect answered(answer) == :contradicted }
  for answer in ["No.", "2010", "否"] { expect answered(answer) == :cleared }
}

// Marks, signs, pictures, a stray accent, and characters that don't show. Unicode calls the last
// two letters.
const empty_answers =
  "?!.…—✓👍❤\u{fe0f}$_ \n\u{301}\u{ad}\u{200b}\u{2060}\u{feff}\u{2800}\u{3164}\u{ffa0}"

test "no mix of other characters is an answer, and one letter or digit among them is" (
  picks: List<u8>,
) {
  others = empty_answers.char_list()
  padding = Text.from_chars(picks.map(pick => others[Int(pick) % others.size]))
  expect answered(padding) == :contradicted
  for c in "aÉя否لא한7٣७〇".char_list() { expect answered("{padding}{c}{padding}") == :cleared }
}

test "a mark that's never closed can take in a long article, and its sheet is still made" {
  said =
    List.filled_by(230, i => "We found crack number {i} in the wall, and wrote it down.").join(" ")
  article = "“{said}"
  underlines = prose.click_sentences(article)[..100]
  story = story_at(article, underlines, said, place_of("We found crack number 7 in the wall", said))
  expect sheet.entries(story).count(entry => entry.verdict == :misquoted) == 100
}
