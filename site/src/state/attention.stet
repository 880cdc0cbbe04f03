// What the checker is looking at. None of this is saved.
import ../rules/origins { SourceId }
import ../rules/story { FactId, LinkId }
import ../rules/span { Span }
import ./desk

pub table Screen | label: Str {
  markup         | "Markup"
  origins        | "Origins"
  sheet          | "Query sheet"
}

pub var screen = Screen.markup

var chosen_fact: FactId? = none
var chosen_source: SourceId? = none

pub var search = ""

// The passage that the open source was opened for.
pub var sought: Span? = none

// Answers that are still being written, which outlast a look at another claim.
pub var answer_drafts = Map<LinkId, Text>()

pub live finding = desk.findings.first_where(it => it.fact.id == @chosen_fact)
pub live source = desk.story.sources.first_where(it => it.id == @chosen_source)

pub fn go_to(next: Screen) { @screen = next }

pub fn open_fact(id: FactId) {
  @screen = :markup
  @chosen_fact = id
  Window.scroll_into_view("claim-{Int(id)}")
}

pub fn close_fact() { @chosen_fact = none }

pub fn open_source(id: SourceId) {
  @screen = :markup
  @chosen_source = id
  @sought = none
}

pub fn close_source() { @chosen_source = none }

pub fn show_passage(id: SourceId, span: Span) {
  open_source(id)
  @sought = span
  Window.scroll_into_view("source-{span.end}")
}

pub fn search_for(typed: Str) { @search = typed }

pub fn draft_answer(id: LinkId, text: Str) { @answer_drafts[id] = text }

// Another story has its own uses for the same ids.
pub fn start_over() {
  @screen = :markup
  @chosen_fact = none
  @chosen_source = none
  @search = ""
  @answer_drafts = Map()
}
