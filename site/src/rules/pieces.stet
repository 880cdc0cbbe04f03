// Cuts a text into the runs that the page draws.
import ./prose
import ./span { Span }

// A run in which no mark and no sentence starts or ends. `sentence` is none between sentences.
pub data Piece { span: Span, text: Text, sentence: Span? }

pub data Paragraph { span: Span, pieces: List<Piece> }

// The marks may overlap, and may run from one paragraph into the next.
pub fn paragraphs(text: Str, marks: [Span]) -> List<Paragraph> {
  prose.paragraphs(text).map(span => Paragraph { span, pieces: cut(text, span, marks) })
}

fn cut(text: Str, paragraph: Span, marks: [Span]) -> List<Piece> {
  sentences = prose.sentences_in(text, paragraph)
  var edges = List<Size>()
  for span in sentences + marks.filter_map(mark => mark.shared_with(paragraph)) {
    edges.extend([span.start, span.end])
  }

  edges.sort()
  var found = List<Piece>()
  for i in 1..edges.size {
    span = Span { start: edges[i - 1], end: edges[i] }
    if span.is_empty() { continue }
    sentence = sentences.first_where(it => it.overlaps(span))
    found.push(Piece { span, text: span.of_text(text), sentence })
  }

  found
}

// Whether `picked` has some of the run, but not all.
pub fn is_cut(run: Piece, picked: Span) -> Bool {
  run.span.shared_with(picked) is some(shared) and shared != run.span
}

// A run, cut where `picked` begins and ends.
pub fn around(text: Str, run: Piece, picked: Span) -> List<Piece> {
  middle = run.span.shared_with(picked) else return [run]
  [Span { ..run.span, end: middle.start }, middle, Span { ..run.span, start: middle.end }]
    .filter(span => not span.is_empty())
    .map(span => Piece { ..run, span, text: span.of_text(text) })
}
