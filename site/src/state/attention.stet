// What the checker is looking at. None of this is saved.
import ../rules/coverage
import ../rules/origins { SourceId }
import ../rules/story { FactId, Link, LinkId }
import ../rules/span { Span }
import ./desk

pub table Screen | label: Str {
  markup         | "Markup"
  origins        | "Origins"
  sheet          | "Query sheet"
}

// A narrow window shows one of these at a time.
pub table Part | label: Str {
  article      | "Article"
  claims       | "Claims"
  sources      | "Sources"
}

// A stretch of the article or a source, with the text that it was selected in.
pub data Selection { text: Text, span: Span }

// Undo or another tab may change the text, and then the selection means nothing.
pub fn Selection.span_in(self, current: Str) -> Span? {
  if @text == current { @span } else { none }
}

pub type OpenForm = article | new_source | source(SourceId) | reason(Selection)

pub var screen = Screen.markup
pub var part = Part.article
pub var form: OpenForm? = none

var chosen_fact: FactId? = none
var chosen_source: SourceId? = none

pub var search = ""

// The passage that the open source was opened for.
pub var sought: Span? = none

// The passage that the article is about to select.
pub var wanted: Span? = none

// Next unchecked goes on from here, even once these words have been dealt with.
var last_selected: Selection? = none

// Undo frees a link's id for the next, so an id isn't enough to tell one from another.
data Objection { fact: FactId, link: LinkId, excerpt: Text }

// Answers that are still being written, which outlast a look at another claim.
var answer_drafts = Map<Objection, Text>()

pub live finding = desk.findings.first_where(it => it.fact.id == @chosen_fact)
pub live source = desk.story.sources.first_where(it => it.id == @chosen_source)

pub live has_unrecorded_answer = desk.story.facts.any(
  fact => fact.links.any(
    link => link.is_unanswered() and not answer_draft(fact.id, link).is_blank()
  )
)

pub fn go_to(next: Screen) { @screen = next }

pub fn show_part(next: Part) {
  @screen = :markup
  @part = next
  if next == :article { reveal_fact() }
}

pub fn open_form(next: OpenForm) { @form = next }

pub fn close_form() { @form = none }

pub fn open_fact(id: FactId) {
  show_part(:claims)
  @chosen_fact = id
  reveal_fact()
}

fn reveal_fact() {
  if @chosen_fact is some(id) { Window.scroll_into_view("claim-{Int(id)}") }
}

pub fn close_fact() { @chosen_fact = none }

pub fn select_passage(span: Span) {
  @part = :article
  @wanted = span
}

pub fn select_next_unchecked() {
  at = @last_selected?.span_in(desk.story.text)?.end else 0
  if coverage.next_passage(desk.stretches, at) is some(span) { select_passage(span) }
}

// The button that had the focus goes with the selection.
pub fn focus_on_next_step() {
  Window.focus(if desk.status.passages == 0 { "article" } else { "next-unchecked" })
}

pub fn note_selection(span: Span) {
  @wanted = none
  @last_selected = Selection { text: desk.story.text, span }
}

pub fn open_source(id: SourceId) {
  show_part(:sources)
  @chosen_source = id
  @sought = none
}

pub fn close_source() { @chosen_source = none }

pub fn show_passage(id: SourceId, span: Span) {
  open_source(id)
  @sought = span
  Window.scroll_into_view("source-{span.end}")
}

pub fn search_for(typed: Str) { @search = typed }

pub fn answer_draft(fact: FactId, link: Link) -> Text {
  @answer_drafts.get(objection(fact, link)) else ""
}

pub fn draft_answer(fact: FactId, link: Link, text: Str) {
  @answer_drafts[objection(fact, link)] = text
}

fn objection(fact: FactId, link: Link) -> Objection {
  Objection { fact, link: link.id, excerpt: desk.story.excerpt(link) }
}

// Another story has its own uses for the same ids.
pub fn start_over() {
  show_part(:article)
  @chosen_fact = none
  @chosen_source = none
  @last_selected = none
  @search = ""
  @answer_drafts = Map()
}
