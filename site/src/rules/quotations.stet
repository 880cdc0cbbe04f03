// An article's direct quotations, each with all its pieces.
import ./interruptions
import ./quote_marks
import ./span { Span }
import ./words

// The halves of “It fell,” she said, “at noon” are the pieces of one quotation, so that nothing can
// be dropped between them. The spans are in the article.
pub type Quotation {
  pub readonly pieces: List<Span>,
  pub readonly wording: Text,
  pub readonly word_spans: List<Span>,
}
  claim every word in @word_spans {
    any piece in @pieces { piece.covers(word) }
  }

pub fn Quotation.has_word_under(self, underline: Span) -> Bool {
  claim result == any word in @word_spans { word.overlaps(underline) }

  // Most quotations are nowhere near.
  @pieces.any(piece => piece.overlaps(underline))
    and @word_spans.any(word => word.overlaps(underline))
}

// Whether it has words both under the underline and outside it.
pub fn Quotation.runs_past(self, underline: Span) -> Bool {
  @has_word_under(underline) and @word_spans.any(word => not underline.covers(word))
}

pub fn whole_quotations(text: Str) -> List<Quotation> {
  claim result.flat_map(it => it.pieces) == quote_marks.quoted_spans(text)
  claim every it in result {
    it.wording == wording_of(text, it.pieces) and it.word_spans == words_in(text, it.pieces)
  }

  groups = interruptions.join_interrupted(text, quote_marks.quoted_spans(text))
  var found = List<Quotation>()
  for at, pieces in groups {
    invariant found.flat_map(it => it.pieces) == groups[..at].flat_map(it => it)

    found.push(Quotation {
      pieces,
      wording: wording_of(text, pieces),
      word_spans: words_in(text, pieces),
    })
  }

  found
}

pub fn wording_of(text: Str, pieces: [Span]) -> Text {
  pieces.map(piece => piece.of_text(text)).join(" ")
}

pub fn words_in(text: Str, pieces: [Span]) -> List<Span> {
  pieces.flat_map(piece => words.spans(piece.of_text(text)).map(it => it.shifted(piece.start)))
}

// The quoted words under one underline, whether or not it takes in their marks.
pub fn quoted_under(text: Str, quoted: [Span], underline: Span) -> List<Text> {
  // Set end to end, the quotations are just the quoted text under the underline, in its order. Only
  // one that has no words is left out.
  spec underlined = quoted.filter_map(span => span.shared_with(underline))
  claim any all: List<List<Span>> {
    all.flat_map(pieces => pieces) == underlined
      and result
        == all.map(pieces => wording_of(text, pieces)).filter(it => not words.spans(it).is_empty())
  }

  all = interruptions.join_interrupted(text, quoted.filter_map(span => span.shared_with(underline)))
  all.map(pieces => wording_of(text, pieces)).filter(it => not words.spans(it).is_empty())
}
