// Which copy a claim lands on only shows in a whole draft, so these go through revise_article.
import ./copying
import ./example
import ./helpers { place_of, plea, plea_story, redrafted, story_of, verdict_of, verdicts }
import ./markup
import ./revision { revise_article }
import ./story { Story }
import ./words

test "Cole's plea isn't cleared by Bell's, if their paragraphs are edited as they're swapped" {
  story = plea_story("Bell was arrested in May. {plea}\n\nCole was arrested in June. {plea}")
  expect verdicts(
    redrafted(story, "Cole was arrested in July. {plea}\n\nBell was arrested in April. {plea}")
  ) == [:reworded, :contradicted]
}

test "Cole's plea isn't cleared by Bell's, if each sentence is a paragraph" {
  (bell, cole) = ("Bell was arrested in May.\n\n{plea}", "Cole was arrested in June.\n\n{plea}")
  expect verdicts(redrafted(plea_story("{bell}\n\n{cole}"), "{cole}\n\n{bell}"))
    == [:contradicted, :reworded]
}

test "a caption that repeats a sentence keeps its claim when it moves" {
  caption = "Photo: The town beach was not closed once last summer."
  var story = example.harbor_story()
  article = copy story.text
  revise_article(edit story, "", "{article}\n\n{caption}")
  span = Span { start: story.text.size - caption.size + "Photo: ".size, end: story.text.size }
  id = markup.underline(edit story, span) else panic("it fits")
  beach = story.facts[5].id
  _ = copying.copy_excerpts(edit story, beach, id)
  denial = story.facts[7].links[1].id
  markup.answer(edit story, denial, "That was the north beach.")
  expect verdicts(redrafted(story, "{caption}\n\n{article}"))
    == [:thin, :cleared, :cleared, :thin, :cleared, :misquoted, :contradicted, :unconfirmed]
  expect verdicts(
    redrafted(story, article.replace("The town beach", "{caption}\n\nThe town beach"))
  ) == [:cleared, :cleared, :thin, :cleared, :misquoted, :thin, :contradicted, :unconfirmed]
}

test "a claim moves with its paragraph, though its figure is part of another" {
  rest = "Forty people lost their jobs, and the town never got over it.\n\nIt opened in 1954."
  var story = story_of("Bell is 54.\n\n{rest}", ["54"], "He is 54.")
  revise_article(edit story, "", "{rest}\n\nBell is 54.")
  expect story.facts.map(it => story.text[it.span.start - 8..it.span.end]) == ["Bell is 54"]
  expect verdict_of(story) == :cleared
}

// These repeat each other's words, and one has no stop, as a heading doesn't.
table Stock | text: Str {
  plea      | "He pleaded guilty."
  caption   | "Photo: He pleaded guilty."
  age       | "Bell is 54."
  year      | "It opened in 1954."
  heading   | "He is 54"
}

// What lies between two paragraphs, and between two sentences of one.
table Layout | outer: Str | inner: Str {
  spaced     | "\n\n"     | " "
  close      | "\n"       | " "
  wrapped    | "\n \n"    | "\n"
}

type Place = Int where 0 <= it <= 3

// `rank` orders the next draft, and `ends` picks the first and last word of the underline.
data Drawn { first: Stock, second: Stock?, ends: (Place, Place), rank: u8, is_edited: Bool }
type Drawing = List<Drawn> where it.size <= 7

fn Drawn.text(self, layout: Layout) -> Text {
  second = @second else return @first.text
  "{@first.text}{layout.inner}{second.text}"
}

fn start_of(at: Int, paragraphs: [Text], layout: Layout) -> Int {
  paragraphs[..at].sum(it => it.size + layout.outer.size)
}

test "wherever a paragraph goes, its claims stay on their words" (drawn: Drawing, layout: Layout) {
  before = drawn.map(it => it.text(layout))
  var story = Story("", before.join(layout.outer)), underlines = List<Span>()
  for i, paragraph in before {
    all = words.spans(paragraph)
    underlines.push(
      all[drawn[i].ends.0 % all.size].joined(all[(all.size + 3 - drawn[i].ends.1) % all.size])
    )
    _ = markup.underline(edit story, underlines[i].shifted(start_of(i, before, layout)))
  }

  for has_edits in [false, true] {
    after: List<Text> = drawn
      .sorted_by(it => it.rank)
      .map(it => "{if has_edits and it.is_edited { "So. " } else { "" }}{it.text(layout)}")
    var draft = copy story
    revise_article(edit draft, "", after.join(layout.outer))
    for i, paragraph in before {
      places = List
        .filled_by(after.size, at => at)
        .filter(at => after[at] == paragraph)
        .map(at => underlines[i].shifted(start_of(at, after, layout)))
      is_single = places.size == 1 and before.count(it => it == paragraph) == 1
      if has_edits and not is_single { continue }
      fact = draft.fact(story.facts[i].id)
      expect places.any(place => fact?.span == place)

      // With no stop or blank line after it, a heading is part of whichever sentence comes next.
      runs_on = layout == :close and before.any(it => it.ends_with("54"))
      if is_single and not runs_on { expect fact?.earlier_wording is none }
    }
  }
}

// What one person's part of the article has in common with the others'.
type Telling = name_first | name_far_ahead | name_last
type Turn = stays | is_edited | is_rewrapped | goes
data Person { rank: u8, turn: Turn }

fn told(name: Str, telling: Telling, gap: Str, turn: Turn) -> Text {
  arrest = "{name} was arrested in {if turn == :is_edited { "July" } else { "May" }}."
  parts: List<Text> = match telling {
    :name_first => [arrest, plea]
    :name_far_ahead => [arrest, "He was charged.", plea, "He was fined."]
    :name_last => [plea, arrest]
  }

  text = parts.join(gap)
  if turn == :is_rewrapped { text.replace(" pleaded", " \npleaded") } else { text }
}

test "a plea's claim is on the same person's plea, or else it's held back" (
  people: (Person, Person, Person),
  telling: Telling,
  is_reversed: Bool,
) {
  (names, all) = (["Bell", "Cole", "Dunn"], [people.0, people.1, people.2])
  order = [0, 1, 2].filter(i => all[i].turn != :goes).sorted_by(i => all[i].rank)
  for gap in [" ", "\n", "\n\n"] {
    var drafts = [
      [0, 1, 2].map(i => (i, told(names[i], telling, gap, :stays))),
      order.map(i => (i, told(names[i], telling, gap, all[i].turn))),
    ]
    if is_reversed { drafts.reverse() }
    var story = Story("", article_of(drafts[0]))
    for (_, span) in pleas_in(drafts[0]) { _ = markup.underline(edit story, span) }
    earlier = copy story.facts
    revise_article(edit story, "", article_of(drafts[1]))
    for i, (person, _) in drafts[0] {
      fact = story.fact(earlier[i].id)
      if fact is some(kept) and kept.earlier_wording is none {
        expect pleas_in(drafts[1]).has((person, kept.span))
      }

      if drafts[0] == drafts[1] { expect fact == earlier[i] }
      if drafts[0].size <= drafts[1].size and all.all(it => it.turn != :is_rewrapped) {
        expect fact is not none
      }
    }
  }
}

const opening = "It began in spring.\n\n"

fn article_of(parts: [(Int, Text)]) -> Text {
  "{opening}{parts.map(((_, text)) => "{text}\n\n").join("")}That was all."
}

// Where each person's "guilty" is.
fn pleas_in(parts: [(Int, Text)]) -> List<(Int, Span)> {
  var found = List<(Int, Span)>(), start = opening.size
  for (person, text) in parts {
    found.push((person, place_of("guilty", text).shifted(start)))
    start += text.size + 2
  }

  found
}

test "copies of a sentence keep their verdicts while each is between the same sentences" {
  article = "Bell was arrested.\n\n{plea}\n\nIt rained. It snowed. Cole was arrested.\n\n{plea}"
  story = plea_story(article)
  for draft in [article.replace("snowed", "hailed"), "News.\n\n{article}\n\nThe end."] {
    expect verdicts(redrafted(story, draft)) == [:cleared, :contradicted]
  }

  expect verdicts(redrafted(story, article.replace("rained", "hailed")))
    == [:reworded, :contradicted]
}

test "a copy in an edited paragraph is settled if the other's paragraph is unchanged" {
  story = plea_story("Bell was arrested in May. {plea}\n\nCole was arrested. {plea}")
  expect verdicts(
    redrafted(story, "Cole was arrested. {plea}\n\nBell was arrested in April. {plea}")
  ) == [:contradicted, :cleared]
}

test "a claim whose paragraph gains a copy is held back, with the sentence that it followed" {
  var story = story_of("Bell was arrested.\n\n{plea}", [plea], "Bell pleaded guilty.")
  revise_article(edit story, "", "{plea}\n\n{story.text}")
  expect story.facts[0].span.end == story.text.size
  expect story.facts[0].earlier_wording == "Bell was arrested. {plea}"
}

test "a sentence that comes once keeps its verdict, even in another person's paragraph" {
  story = story_of("Bell was arrested. {plea}\n\nCole was arrested.", [plea], "Bell pleaded.")
  expect verdicts(redrafted(story, "Bell was arrested.\n\nCole was arrested. {plea}")) == [:cleared]
}

// Each has its own gap after it. Some open a quotation that another closes.
const loose_lines: List<Text> = [
  "No.", "No. No.", "No", "He said no. No.", "“No. No.", "No,” he said.", "“No,” he said. No.",
]

test "however underlines crowd, reordering lines keeps each that lies within one" (
  picks: List<(u8, Bool, u8)>,
  sizes: List<Place>,
) {
  lines = picks[..min(picks.size, 8)].map(pick => loose_lines[Int(pick.0) % loose_lines.size])
  order = List.filled_by(lines.size, i => i).sorted_by(i => picks[i].2)
  var before = "", after = ""
  for i, line in lines {
    gap = if picks[i].1 { "\n" } else { "\n\n" }
    before.add("{line}{gap}")
    after.add("{lines[order[i]]}{gap}")
  }

  // Every word is underlined, in runs that may cross from one line to the next.
  var story = Story("", before), at = 0
  all = words.spans(before)
  while at < all.size {
    last = min(at + (sizes.get(story.facts.size) else 0), all.size - 1)
    _ = markup.underline(edit story, all[at].joined(all[last]))
    at = last + 1
  }

  within = story.facts.filter(fact => not fact.span.of_text(before).has('\n'))
  revise_article(edit story, "", after)
  for was in within {
    expect story.fact(was.id).map(it => it.span.of_text(after)) == was.span.of_text(before)
  }
}
