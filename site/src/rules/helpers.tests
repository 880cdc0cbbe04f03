// Stories for the tests of several modules, and ways to read them back.
import ./asides
import ./coverage
import ./example
import ./markup
import ./origins { SourceId }
import ./outline { Outline }
import ./prose
import ./revision
import ./span { Span }
import ./story { LinkId, Stance, Story }
import ./verdict { Verdict }

// Where the part first comes.
pub fn place_of(part: Str, text: Str) -> Span {
  start = text.find_bytes(part) else panic("the test's text doesn't have this part")
  Span { start, end: start + part.size }
}

// In the article's order.
pub fn verdicts(story: Story) -> List<Verdict> { verdict.findings(story).map(it => it.verdict) }

// Claims go by their numbers, which count from one.
pub fn verdict_of(story: Story, number: Int = 1) -> Verdict { verdicts(story)[number - 1] }

pub fn redrafted(take story: Story, text: Str) -> Story {
  revision.revise_article(edit story, story.title, text)
  story
}

// All of the text is one claim, and there are no sources.
pub fn story_claiming(text: Str) -> Story {
  var story = Story("", text)
  _ = markup.underline(edit story, Span { start: 0, end: text.size })
  story
}

// Each underline is a claim that one origin is enough for, and one excerpt of `said` supports.
pub fn story_at(article: Str, underlines: [Span], said: Str, excerpt: Span) -> Story {
  var story = Story("Story", article)
  source = markup.add_source(edit story, "Ann", :interview, said)
  for span in underlines {
    fact = markup.underline(edit story, span) else panic("it fits")
    markup.set_one_origin_enough(edit story, fact, true)
    _ = markup.link(edit story, fact, source, excerpt, :supports) else panic("it fits")
  }

  story
}

// The same, with each underline given by its words, and all of `said` as the excerpt.
pub fn story_of(article: Str, underlined: [Str], said: Str) -> Story {
  story_at(article, underlined.map(part => place_of(part, article)), said, place_of(said, said))
}

pub const mill = "The mill closed in 2009, and it was a pity. What a town. It employed 40 people."

// Its one claim is cleared.
pub fn mill_story() -> Story {
  story_of(mill, ["The mill closed in 2009"], "It shut in 2009.")
}

pub fn put_aside(edit story: Story, part: Str, reason: Str = "") {
  outcome = asides.set_aside(edit story, Outline(story.text), place_of(part, story.text), reason)
  if outcome != :done { panic("it needs a reason") }
}

// The mill story with two cleared claims, and all else set aside.
pub fn finished_story() -> Story {
  claims = ["The mill closed in 2009", "It employed 40 people."]
  var story = story_of(mill, claims, "It shut in 2009.")
  put_aside(edit story, "The mill closed in 2009, and it was a pity. What a town.")
  story
}

// Each stretch that's set aside, with its reason.
pub fn asides_of(story: Story) -> List<Text> {
  coverage.stretches(coverage.annotations_of(story), Outline(story.text))
    .filter_map(it => match it.state {
      :set_aside(reason) => "{it.span.of_text(story.text)} ({reason})"
      else => none
    })
}

// The passages as the overview lists them, with a star on each that's risky.
pub fn passages_of(story: Story) -> List<Text> {
  coverage.unchecked_passages(
    coverage.stretches(coverage.annotations_of(story), Outline(story.text))
  ).map(it => "{it.span.of_text(story.text)}{if it.is_risky { "*" } else { "" }}")
}

// The example with a last paragraph, whose sentences are claims 8, 9 and 10.
pub fn caption_story(seen: Str = "anchor") -> Story {
  harbor = example.harbor_story()
  sentences: List<Text> = [
    "The cannery shut in 2009.",
    "The beach stayed open.",
    "“I can see my own {seen},” says Okafor.",
  ]
  text = "{harbor.text}\n\n{sentences.join(" ")}"
  var story = redrafted(harbor, text)
  for sentence in sentences {
    _ = markup.underline(edit story, place_of(sentence, text)) else panic("it fits")
  }

  story
}

pub const plea = "He pleaded guilty."

// The article's first plea is Bell's, which is cleared. Its last is Cole's, which is contradicted.
pub fn plea_story(article: Str) -> Story {
  record = "Bell pleaded guilty. Cole pleaded not guilty."
  var story =
    story_at(article, [place_of(plea, article)], record, place_of("Bell pleaded guilty.", record))
  last = prose.click_sentences(article).last_where(it => it.of_text(article) == plea)
    else panic("no plea")
  fact = markup.underline(edit story, last) else panic("there are two pleas")
  (source, denial) = (story.sources[0].id, place_of("Cole pleaded not guilty.", record))
  _ = markup.link(edit story, fact, source, denial, :contradicts) else panic("it fits")
  story
}

// Its one claim is supported by an excerpt of the Courier's text, and by one of the Gazette's.
pub fn two_source_story(courier: Str, ours: Str, gazette: Str, theirs: Str) -> Story {
  var story = Story("Story", "The plant closed in 2009.")
  fact = markup.underline(edit story, place_of(story.text, story.text)) else panic("it fits")
  for (name, text, excerpt) in [("Courier", courier, ours), ("Gazette", gazette, theirs)] {
    source = markup.add_source(edit story, name, :news, text)
    _ = markup.link(edit story, fact, source, place_of(excerpt, text), :supports)
  }

  story
}

// What can lie between two words of a sentence.
pub table Spacing | text: Str {
  space           | " "
  line_break      | "\n"
  padded_break    | " \n  "
}

pub const disputed: List<Text> = [
  "Yesterday three trustees quietly resigned.",
  "Every mill lost forty workers.",
  "Nobody asked why Tom left.",
  "Rain flooded both café cellars.",
]

// Each sentence is a claim with an unanswered contradiction.
pub fn disputed_story() -> Story {
  var story = Story("", disputed.join(" "))
  denial = markup.add_source(edit story, "Denial", :notes, "Not so")
  for sentence in disputed {
    fact = markup.underline(edit story, place_of(sentence, story.text)) else panic("it fits")
    _ = markup.link(edit story, fact, denial, Span { start: 0, end: 6 }, :contradicts)
  }

  story
}

// Adds a source, and links all of it to the first claim.
pub fn cite(edit story: Story, text: Str, stance: Stance = :supports) -> (SourceId, LinkId) {
  source = markup.add_source(edit story, "Source", :document, text)
  fact = story.facts[0].id
  link = markup.link(edit story, fact, source, Span { start: 0, end: text.size }, stance)
  (source, link else panic("it fits"))
}

// The whole article is one claim, each excerpt supports it, and one origin is enough.
pub fn judged(article: Str, excerpts: [Str]) -> Verdict {
  var story = story_claiming(article)
  story.facts[0].is_one_origin_enough = true
  for excerpt in excerpts { _ = cite(edit story, excerpt) }
  verdict_of(story)
}
