// Cuts a text into the runs that the page draws.
import ./prose
import ./span { Span }

// Text in which no annotation and no sentence starts or ends. `sentence` is none between sentences.
pub data Run { span: Span, text: Text, sentence: Span? }

pub data Line { span: Span, runs: List<Run> }

// The annotations are a text's underlines or its excerpts. They may overlap, and may run from one
// line into the next.
pub fn lines(text: Str, annotations: [Span]) -> List<Line> {
  prose.lines(text).map(span => Line { span, runs: cut(text, span, annotations) })
}

fn cut(text: Str, line: Span, annotations: [Span]) -> List<Run> {
  sentences = prose.click_sentences_in(text, line)
  var edges = List<Size>()
  for span in sentences + annotations.filter_map(it => it.shared_with(line)) {
    edges.extend([span.start, span.end])
  }

  edges.sort()
  var found = List<Run>()
  for i in 1..edges.size {
    span = Span { start: edges[i - 1], end: edges[i] }
    if span.is_empty() { continue }
    sentence = sentences.first_where(it => it.overlaps(span))
    found.push(Run { span, text: span.of_text(text), sentence })
  }

  found
}

// Whether `picked` has some of the run, but not all.
pub fn is_cut(run: Run, picked: Span) -> Bool {
  run.span.shared_with(picked) is some(shared) and shared != run.span
}

// A run, cut where `picked` begins and ends.
pub fn around(text: Str, run: Run, picked: Span) -> List<Run> {
  middle = run.span.shared_with(picked) else return [run]
  [Span { ..run.span, end: middle.start }, middle, Span { ..run.span, start: middle.end }]
    .filter(span => not span.is_empty())
    .map(span => Run { ..run, span, text: span.of_text(text) })
}
