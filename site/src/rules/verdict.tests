import ./helpers {
  cite, judged, place_of, story_at, story_claiming, story_of, verdict_of, verdicts,
}
import ./markup
import ./prose
import ./sheet
import ./span { Span }
import ./story { Scope }
import ./words

// The first claim's finding, once the checker has chosen what to compare.
fn chosen(take story: Story, scope: Scope) -> Finding {
  id = story.facts[0].id
  markup.set_scope(edit story, id, scope)
  findings(story)[0]
}

test "two sources clear a claim, until one turns out to repeat the other" {
  var story = story_claiming("It fell.")
  expect verdict_of(story) == :unconfirmed
  (log, _) = cite(edit story, "It fell")
  expect verdict_of(story) == :thin
  (blog, _) = cite(edit story, "Down it came")
  expect verdict_of(story) == :cleared
  markup.set_provenance(edit story, blog, :repeats(log))
  expect verdict_of(story) == :thin
  story.facts[0].is_one_origin_enough = true
  expect verdict_of(story) == :cleared
  markup.set_provenance(edit story, log, :repeats(blog))
  expect verdict_of(story) == :unconfirmed
}

test "a contradiction needs an answer in words, and is never a confirmation" {
  var story = story_claiming("It fell.")
  _ = cite(edit story, "It fell")
  (_, denial) = cite(edit story, "It stands", stance: :contradicts)
  markup.answer(edit story, denial, " \u{a0}\n")
  expect verdict_of(story) == :contradicted
  markup.answer(edit story, denial, "That was written the day before.")
  expect verdict_of(story) == :thin
}

test "every quotation has to be in a supporting excerpt" {
  var story = story_claiming("She said “run” and he said “stay put.”")
  _ = cite(edit story, "Run!")
  _ = cite(edit story, "Stay here.")
  (_, denial) = cite(edit story, "I never said stay put.", stance: :contradicts)
  markup.answer(edit story, denial, "It's on the tape.")
  expect verdict_of(story) == :misquoted
  _ = cite(edit story, "Just stay put.")
  expect verdict_of(story) == :cleared
}

test "an underline that leaves out the marks is still a quotation" {
  var story = Story("", "He said \"it was safe\" twice.")
  _ = markup.underline(edit story, Span { start: 12, end: 20 })
  _ = cite(edit story, "it was unsafe")
  expect findings(story)[0].quotes == [QuoteResult { text: "it was safe", passes: false }]
  expect chosen(story, :quoted_words).quotes == [QuoteResult { text: "was safe", passes: false }]
}

test "a word can't hide behind the attribution in the middle of a quotation" {
  var story = story_claiming("“I did,” he said, “take it.”")
  _ = cite(edit story, "I did not take it.")
  expect findings(story)[0].quotes == [QuoteResult { text: "I did, take it.", passes: false }]
}

test "an editor's words in brackets have to be in the excerpt" {
  expect judged("“[The mayor] lied,” he said.", ["He lied."]) == :misquoted
  expect judged("“[The mayor] lied,” he said.", ["The mayor lied."]) == :cleared
}

test "an interrupted quotation has to be in one excerpt, in its own order" {
  article = "“If it rains,” she said, “I will go.”"
  expect judged(article, ["I will go, but not if it rains."]) == :misquoted
  expect judged(article, ["If it rains, I stay home.", "On a dry day I will go."]) == :misquoted
  expect judged(article, ["If it rains I will go."]) == :cleared
}

test "a quotation can resume with a name or a figure" {
  expect judged("“If it rains,” she said, “Tom will go.”", ["If it rains, I doubt Tom will go."])
    == :misquoted
  for article in ["“We lost,” he said, “40 jobs.”", "'We lost,' he said, '40 jobs.'"] {
    expect judged(article, ["We lost nowhere near 40 jobs."]) == :misquoted
    expect judged(article, ["We lost 40 jobs."]) == :cleared
  }
}

test "an attribution can be set off by dashes, or outside the marks" {
  for article in ["“We will”—he paused—“pay.”", "‘We will’, he said, ‘pay.’"] {
    expect judged(article, ["We will never pay."]) == :misquoted
    expect judged(article, ["We will pay."]) == :cleared
  }
}

test "separate quotations can come in any order, and from different excerpts" {
  expect judged("She called it “slow,” “costly,” and “ugly.”", ["It is ugly and costly and slow."])
    == :cleared
  expect judged("“Yes,” she said. He replied, “No.”", ["Yes.", "No."]) == :cleared
}

table Marks       | open: Str | close: Str {
  curly           | "“"       | "”"
  straight        | "\""      | "\""
  curly_single    | "‘"       | "’"
  straight_single | "'"       | "'"
  low             | "„"       | "“"
  angled          | "«"       | "»"
  inward          | "»"       | "«"
}

// How a piece breaks off and how the next one resumes, with a # for the quotation mark.
table Pause     | breaks_off: Str | resumes: Str {
  comma_inside  | ",# "           | ", #"
  comma_outside | "#, "           | ",\u{a0}#"
  dash_inside   | "—# "           | " #—"
  dash_outside  | "#—"            | "—#"
  en_dash       | "# – "          | " – #"
  two_hyphens   | "#--"           | "--#"
  spaced_hyphen | "# - "          | " - #"
}

table Spoken    | words: Str {
  lowercase     | "we will go"
  pronoun       | "I doubt it"
  person        | "Tom left"
  figure        | "40 jobs"
  other_figure  | "400 jobs"
  thousands     | "40,000 jobs"
  year_and_verb | "40 people died"
  money         | "$5"
  bracketed     | "[T]hey won"
  two_sentences | "it fell. We ran away"
}

table Attribution | words: Str {
  plain           | "she said"
  named           | "Ann told me"
  with_commas     | "said Ames, the mayor"
  with_initial    | "J. Ames said"
  with_title      | "Dr. Ames said"
  with_rank       | "said Lt. Col. Ames"
  with_aside      | "he said (Mrs. Ames nodded)"
}

data Interruption { before: Pause, attribution: Attribution, after: Pause, rest: Spoken }
type Interruptions = List<Interruption> where 1 <= it.size <= 3

// Breaks the line at every space that `breaks` says to.
fn wrapped(text: Str, breaks: [Bool]) -> Text {
  var lines = ""
  for i, word in text.split_text(" ") {
    if i > 0 {
      lines.add(if breaks.get(i - 1) == true { "\n" } else { " " })
    }

    lines.add(word)
  }

  lines
}

test "however a quotation is interrupted, it's only cleared by the whole of it in order" (
  marks: Marks,
  first: Spoken,
  interruptions: Interruptions,
  breaks: List<Bool>,
) {
  var text = "{marks.open}{first.words}", said: List<Text> = [first.words]
  for it in interruptions {
    text.add("{it.before.breaks_off.replace("#", marks.close)}{it.attribution.words}")
    text.add("{it.after.resumes.replace("#", marks.open)}{it.rest.words}")
    said.push(it.rest.words)
  }

  article = wrapped("{text}.{marks.close}", breaks)
  expect judged(article, [said.join(" ")]) == :cleared
  for cut in 1..said.size {
    (start, end) = (said[..cut].join(" "), said[cut..].join(" "))
    expect judged(article, ["{start} never {end}", "{end} but {start}", start, end]) == :misquoted
  }
}

// Words with a mark that could be taken to open or close a quotation.
table Snag       | words: Str {
  contraction    | "we’ll"
  elision        | "'em"
  curled_elision | "‘til"
  decade         | "‘90s"
  year           | "‘09"
  abbreviation   | "U.S.'s"
  both_ends      | "rock 'n' roll"
  possessive     | "workers’"
  in_capitals    | "WORKERS'"
  clipped        | "ol’"
  inches         | "12\""
  fraction       | "6½”"
  firm           | "Bros.’"
  country        | "U.S.'"
}

// How an article leads into a quotation and out of it, with a # for the quotation mark.
table Frame    | lead: Str            | tail: Str {
  first        | "#"                  | ",# he said."
  last         | "He said, #"         | ".#"
  run_in       | "He said that #"     | "#, and left."
  aside        | "He had a reason (#" | "#) to leave."
  after_dash   | "He had a reason—#"  | "#—to leave."
  after_colon  | "He said:#"          | ".#"
  bracketed    | "He had a reason [#" | "#] to leave."
  unpunctuated | "#"                  | "# he said."
}

fn is_compared_whole(marks: Marks, frame: Frame, said: Str) -> Bool {
  article = "{frame.lead.replace("#", marks.open)}{said}{frame.tail.replace("#", marks.close)}"
  compared = findings(story_claiming(article))[0].quotes.map(quote => words.keys(quote.text))
  compared == [words.keys(said)]
}

test "no apostrophe or inch mark keeps a quoted word from being compared" {
  for marks in Marks.all {
    for frame in Frame.all {
      for snag in Snag.all {
        expect is_compared_whole(marks, frame, "not the {snag.words} thing at all")
        expect is_compared_whole(marks, frame, "not {snag.words} and {snag.words} things")
      }
    }
  }
}

test "a quotation is found whatever it begins with, and however it's led into" {
  for marks in Marks.all {
    for frame in Frame.all {
      for spoken in Spoken.all {
        // As README.md says, '40 jobs' with no punctuation inside its marks is read like '09.
        is_taken_for_year =
          marks == :straight_single and spoken == :figure and frame.tail.starts_with("#")
        expect is_compared_whole(marks, frame, spoken.words) != is_taken_for_year
      }
    }
  }
}

test "an abbreviation in the attribution doesn't let a quotation pass in halves" {
  article = "“If it rains,” the No. 2 official said, “I will go.”"
  expect judged(article, ["I will go, but not if it rains."]) == :misquoted
}

test "a quotation in single marks isn't cleared by its first words alone" {
  expect judged("‘Warner Bros.’ film never ran.’", ["Warner Bros.’ film ran."]) == :misquoted
  expect judged("‘the ol’ mill opens’ he said", ["the ol’ mill closes"]) == :misquoted
}

test "a quotation in single marks isn't passed over for what it begins with" {
  expect judged("He said '400 people died', and left.", ["Nobody died."]) == :misquoted
  expect judged("He said:‘$5 was never paid.’", ["It was paid."]) == :misquoted
}

test "a blank line in a quotation hides none of its words" {
  expect judged("“I did\n\nnot ever\n\ntake it,” he said.", ["I did take it."]) == :misquoted
  expect judged("“I did\n\ntake it,” he said.", ["I did not take it."]) == :misquoted
  expect judged("‘It\n\nnever fell.’", ["It fell."]) == :misquoted
}

// The bits of `breaks` say which of the gaps between words are blank lines.
fn spaced_out(text: Str, breaks: Int) -> Text {
  var lines = ""
  for i, word in text.split_text(" ") {
    if i > 0 {
      lines.add(if (breaks >> (i - 1)) & 1 == 1 { "\n\n" } else { " " })
    }

    lines.add(word)
  }

  lines
}

test "wherever blank lines fall in a quotation, the whole of it is compared as one" {
  said = each("it fell. We never", "the workers’ pay never", "it fell in 2009", "it rose 5 %")
  for marks in Marks.all {
    for frame in Frame.all {
      for breaks in 0..8 {
        expect is_compared_whole(marks, frame, spaced_out(said, breaks))
      }
    }
  }
}

test "blank lines don't part an interrupted quotation, but a speech's paragraphs are separate" {
  expect judged("“If it\n\nrains,” she said, “I will go.”", ["I will go, but not if it rains."])
    == :misquoted
  for marks in Marks.all {
    speech = "{marks.open}It fell.\n\n{marks.open}We ran,{marks.close} the workers’ leader said."
    expect judged(speech, ["It fell.", "We ran."]) == :cleared
  }
}

test "each sentence of a quotation is judged on all of it" {
  (article, halves) =
    ("“I signed it. I regret it,” he said.", ["“I signed it.", "I regret it,” he said."])
  altered = story_of(article, halves, "I signed it. They say I regret it.")
  expect verdicts(altered) == [:misquoted, :misquoted]
  expect sheet.entries(altered).map(entry => entry.remarks[0]) == List.filled(
    2,
    "Compared with Ann, the quotation leaves out “They say”. Can we print the exact words?",
  )
  expect verdicts(story_of(article, halves, "I signed it. I regret it.")) == [:cleared, :cleared]
}

test "a piece of an interrupted quotation is judged on all of it, and its attribution on none" {
  found = findings(story_of("“We will,” he said, “pay.”", ["he said", "pay"], "We will never pay."))
  expect found[0].verdict == :cleared and found[0].quotes == []
  expect found[1].verdict == :misquoted
}

// An article that has one quotation, with where each of its pieces lies.
data Quoting { article: Text, pieces: List<Span> }

fn quoting(marks: Marks, first: Spoken, interruptions: [Interruption]) -> Quoting {
  var article = "It rained. {marks.open}"
  var pieces: List<Span> = [Span { start: 0, end: first.words.size }.shifted(article.size)]
  article.add(first.words)
  for it in interruptions {
    article.add("{it.before.breaks_off.replace("#", marks.close)}{it.attribution.words}")
    article.add(it.after.resumes.replace("#", marks.open))
    pieces.push(Span { start: 0, end: it.rest.words.size }.shifted(article.size))
    article.add(it.rest.words)
  }

  Quoting { article: "{article}.{marks.close} The mill closed.", pieces }
}

// Every run of whole words.
fn possible_underlines(article: Str) -> List<Span> {
  all = words.spans(article)
  all.flat_map(
    first => all.filter(last => last.start >= first.start).map(last => first.joined(last))
  )
}

fn finding_for(article: Str, underline: Span, said: [Text]) -> Finding {
  excerpt = said.join(" ")
  findings(story_at(article, [underline], excerpt, Span { start: 0, end: excerpt.size }))[0]
}

test "however little of a quotation is underlined, only the whole of it clears the claim" (
  marks: Marks,
  first: Spoken,
  interruptions: Interruptions,
  gap: u8,
) {
  set_time_limit(120s)
  Quoting { article, pieces } = quoting(marks, first, interruptions)
  said = pieces.flat_map(piece => words.keys(piece.of_text(article)))
  var altered = copy said
  altered.insert(1 + Int(gap) % (said.size - 1), "never")
  for underline in possible_underlines(article) {
    is_quoted = pieces.any(piece => piece.overlaps(underline))
    expect finding_for(article, underline, said).verdict == :cleared
    expect finding_for(article, underline, altered).verdict
      == (if is_quoted { :misquoted } else { :cleared })
  }
}

test "an underline that has only a quotation's punctuation has no quotation" {
  story = story_of("“We will,” he said, “…pay.”", [",” he said, “…"], "We will never pay.")
  expect findings(story)[0].quotes == []
}

test "a quotation can't be shared out between two excerpts" {
  var story = story_of("“I signed it. I regret it.”", ["I signed it."], "I signed it.")
  _ = cite(edit story, "I regret it.")
  expect verdicts(story) == [:misquoted]
}

test "the checker can compare just the words beside an editor's brackets" {
  story = story_of("“They was [sic] late,” he said.", ["They was"], "They was late.")
  expect verdict_of(story) == :misquoted and not findings(story)[0].is_partial
  finding = chosen(story, :quoted_words)
  expect finding.verdict == :cleared and finding.is_partial
}

test "the checker can compare words that have no marks" {
  article = "We never dumped waste."
  story = story_of(article, [article], "We dumped waste.")
  expect verdict_of(story) == :cleared and chosen(story, :quoted_words).quotes == []
  finding = chosen(story, :all_words)
  expect finding.verdict == :misquoted and not finding.is_partial
  expect finding.quotes == [QuoteResult { text: article, passes: false }]
}

test "each choice compares its own words, and is partial just when quoted ones are left out" (
  marks: Marks,
  first: Spoken,
  interruptions: Interruptions,
  ends: (u8, u8),
  scope: Scope,
) {
  Quoting { article, pieces } = quoting(marks, first, interruptions)
  all = words.split(article)
  (one, other) = (all[Int(ends.0) % all.size], all[Int(ends.1) % all.size])
  underline = one.span.joined(other.span)
  quoted = all.filter(word => pieces.any(piece => piece.overlaps(word.span)))
  both = quoted.filter(word => word.span.overlaps(underline))
  expected = match scope {
    :whole_quotation => if both.is_empty() { both } else { quoted }
    :quoted_words => both
    :all_words => all.filter(word => word.span.overlaps(underline))
  }

  finding = chosen(story_at(article, [underline], "No", Span { start: 0, end: 2 }), scope)
  expect finding.quotes.flat_map(quote => words.keys(quote.text)) == expected.map(word => word.key)
  expect finding.quotes.size == min(expected.size, 1)
  expect (finding.verdict == :cleared) == expected.is_empty()
  expect finding.is_partial == (scope != :whole_quotation and 0 < both.size < quoted.size)
}

// The verdict on a claim that has all it needs, once its contradiction is given this answer.
fn answered(answer: Str) -> Verdict {
  var story = story_of("It fell.", ["It fell."], "It fell.")
  (_, denial) = cite(edit story, "It stands", stance: :contradicts)
  markup.answer(edit story, denial, answer)
  verdict_of(story)
}

test "an answer needs a letter or a digit, in any script" {
  for answer in ["?", "…", "\u{200b}"] { expect answered(answer) == :contradicted }
  for answer in ["No.", "2010", "否"] { expect answered(answer) == :cleared }
}

// Marks, signs, pictures, a stray accent, and characters that don't show. Unicode calls the last
// two letters.
const empty_answers =
  "?!.…—✓👍❤\u{fe0f}$_ \n\u{301}\u{ad}\u{200b}\u{2060}\u{feff}\u{2800}\u{3164}\u{ffa0}"

test "no mix of other characters is an answer, and one letter or digit among them is" (
  picks: List<u8>,
) {
  others = empty_answers.char_list()
  padding = Text.from_chars(picks.map(pick => others[Int(pick) % others.size]))
  expect answered(padding) == :contradicted
  for c in "aÉя否لא한7٣७〇".char_list() { expect answered("{padding}{c}{padding}") == :cleared }
}

test "a mark that's never closed can take in a long article, and its sheet is still made" {
  said =
    List.filled_by(230, i => "We found crack number {i} in the wall, and wrote it down.").join(" ")
  article = "“{said}"
  underlines = prose.click_sentences(article)[..100]
  story = story_at(article, underlines, said, place_of("We found crack number 7 in the wall", said))
  expect sheet.entries(story).count(entry => entry.verdict == :misquoted) == 100
}
