// Decides whether a claim that's been carried to a new draft has to be checked again.
import ./context
import ./occurrences
import ./pairing { Pair }
import ./prose
import ./quotations { Quotation }
import ./span { Span }

// A draft, with all that's slow to find in it.
pub type ParsedDraft {
  pub readonly text: Str,
  sentences: List<Span>,
  quotations: List<Quotation>,
  all_sentences: Text,
}
  claim @sentences == prose.verdict_sentences(@text)
  claim @quotations == quotations.whole_quotations(@text)
  claim @all_sentences == context.all_sentences(@text)

pub fn ParsedDraft.new(text: Str) -> ParsedDraft {
  ParsedDraft {
    text,
    sentences: prose.verdict_sentences(text),
    quotations: quotations.whole_quotations(text),
    all_sentences: context.all_sentences(text),
  }
}

// What to show as the wording that was checked, if an underline that has moved from `was` to `now`
// is Reworded.
pub fn earlier_wording(
  was: Span,
  before: ParsedDraft,
  now: Span,
  after: ParsedDraft,
  pairs: [Pair],
) -> Text? {
  checked = before.sentences_of(was)
  is_edited =
    was.of_text(before.text) != now.of_text(after.text) or checked != after.sentences_of(now)
  if is_edited { return checked }

  // It reads the same, but may be on another copy. The sentence before shows which was checked.
  if not pairing.is_settled(pairs, was, now)
      and (before.has_twice(checked) or after.has_twice(checked)) {
    return context.with_sentence_before(was, before.text, before.sentences)
  }

  none
}

// The sentences in which an edit counts against an underline.
fn ParsedDraft.sentences_of(self, underline: Span) -> Text {
  context.own_sentences(reach(underline, @quotations), @text, @sentences)
}

fn ParsedDraft.has_twice(self, sentences: Str) -> Bool {
  occurrences.is_repeated(sentences, @all_sentences)
}

// An underline, widened to the marks of each quotation that it has a word of, since the speaker may
// be named at either end.
pub fn reach(underline: Span, quoted: [Quotation]) -> Span {
  spec marked = quoted
    .filter(it => it.has_word_under(underline))
    .flat_map(it => it.pieces)
    .map(piece => with_a_byte_of_each_mark(piece))
  claim result.covers(underline) and every piece in marked { result.covers(piece) }
  claim result.start == underline.start or any piece in marked { piece.start == result.start }
  claim result.end == underline.end or any piece in marked { piece.end == result.end }

  var span = underline
  for piece in quoted.filter(it => it.has_word_under(underline)).flat_map(it => it.pieces) {
    span = span.joined(with_a_byte_of_each_mark(piece))
  }

  span
}

// A byte of each mark is enough to overlap the sentence that it's in.
fn with_a_byte_of_each_mark(piece: Span) -> Span {
  Span { start: max(piece.start - 1, 0), end: piece.end + 1 }
}
