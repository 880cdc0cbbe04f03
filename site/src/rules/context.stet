// The text around a span, which gives its words their meaning. Each answer is on one line, so that
// moving a line break isn't an edit. `sentences` are the text's verdict sentences.
import ./prose
import ./span { Span }

// The sentences that a span lies in.
pub fn own_sentences(span: Span, text: Str, sentences: [Span]) -> Text {
  prose.on_one_line(sentences.filter(it => it.overlaps(span)).map(it => it.of_text(text)).join(" "))
}

// A span's sentences and the one before them, which may say who's meant, or be the question that
// they answer.
pub fn with_sentence_before(span: Span, text: Str, sentences: [Span]) -> Text {
  previous = sentences.last_where(it => it.end <= span.start) else span
  own_sentences(previous.joined(span), text, sentences)
}

// The whole text in the same form, in which to look for copies of a span's sentences.
pub fn all_sentences(text: Str) -> Text {
  own_sentences(Span { start: 0, end: text.size }, text, prose.verdict_sentences(text))
}
