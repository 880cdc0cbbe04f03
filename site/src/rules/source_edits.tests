import ./helpers { disputed_story }
import ./markup

test "a source can grow, but can't lose an excerpt, even inside a longer word" {
  var story = Story("", "It is safe.")
  fact = markup.underline(edit story, Span { start: 0, end: 2 }) else panic("it fits")
  log = markup.add_source(edit story, "Log", :notes, "safe")
  _ = markup.link(edit story, fact, log, Span { start: 0, end: 4 }, :supports)
  before = copy story
  expect revise_source(edit story, log, "Log", :notes, "unsafe") == "safe" and story == before
  expect revise_source(edit story, log, "Log", :notes, "unsafe, then safe") is none
  expect story.facts[0].links[0].span == Span { start: 13, end: 17 }
}

test "an excerpt that's in its source twice stays with the one that was linked" {
  var story = disputed_story()
  (denial, fact) = (story.sources[0].id, story.facts[0].id)
  expect revise_source(edit story, denial, "Denial", :notes, "Not so. Not so.") is none
  _ = markup.link(edit story, fact, denial, Span { start: 8, end: 14 }, :contradicts)
  expect revise_source(edit story, denial, "Denial", :notes, "He wrote: Not so. Not so.") is none
  expect story.facts[0].links.map(link => link.span.start) == [10, 18]
}

const transcript: List<Text> = [
  "We met at noon.", "Is it safe?", "Yes sir.", "Is it cold?", "Yes sir.", "We left at two.",
]

test "an edit to a source is noticed just when it's in an excerpt's sentence or the one before" {
  (linked, edited) = (each(0..6), each(0..6))
  (gap, is_added) = (each(" ", "\n", "\n\n"), each(false, true))
  var story = Story("", "It is safe.")
  fact = markup.underline(edit story, Span { start: 0, end: 2 }) else panic("it fits")
  text = transcript.join(" ")
  source = markup.add_source(edit story, "Tape", :interview, text)
  start = prose.click_sentences(text)[linked].start
  excerpt = prose.whole_words(text, Span { start, end: start + 1 }) else panic("it's a word")
  _ = markup.link(edit story, fact, source, excerpt, :supports)
  var draft = copy transcript
  draft[edited] = if is_added { "Never {draft[edited]}" } else { "No." }
  expect reframed(story, source, draft.join(gap)).size
    == (if linked - edited is 0 | 1 { 1 } else { 0 })
}
