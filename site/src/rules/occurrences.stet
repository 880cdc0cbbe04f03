// Finds where some words come in a text, byte for byte.
import ./prose
import ./span { Span }

// In order, and even inside longer words.
pub fn places(part: Str, text: Str) -> List<Span> {
  claim every span in result { is_place_of(part, text, span) }
  claim every span: Span {
    if is_place_of(part, text, span) { result.has(span) }
  }

  claim every i in 1..result.size { result[i - 1].start < result[i].start }

  var found = List<Span>(), from = 0
  while from < text.size and text.bytes[from..].find_bytes(part) is some(offset) {
    invariant every span in found { span.start < from and is_place_of(part, text, span) }
    invariant every span: Span {
      if span.start < from and is_place_of(part, text, span) { found.has(span) }
    }

    found.push(Span { start: 0, end: part.size }.shifted(from + offset))
    from += offset + 1
  }

  found
}

pub spec fn is_place_of(part: Str, text: Str, span: Span) -> Bool {
  span.start < text.size
    and span.end == span.start + part.size
    and appears_at(text, part, span.start)
}

pub spec fn is_only_place_of(part: Str, text: Str, span: Span) -> Bool {
  is_place_of(part, text, span) and every other: Span {
    if is_place_of(part, text, other) { other == span }
  }
}

pub fn is_repeated(part: Str, text: Str) -> Bool { places(part, text).size > 1 }

pub fn nearest_whole(excerpt: Str, text: Str, guess: Span) -> Span? {
  claim (result is not none) == has_whole(excerpt, text)
  claim if result is some(span) {
    text.slice(span.start, span.end) == excerpt and prose.whole_words(text, span) == span
  }

  nearest_first = places(excerpt, text).sorted_by(span => (span.start - guess.start).abs())
  nearest_first.first_where(span => prose.whole_words(text, span) == span)
}

// The excerpt is in the text, and not just inside longer words.
pub spec fn has_whole(excerpt: Str, text: Str) -> Bool {
  any span: Span {
    is_place_of(excerpt, text, span) and prose.whole_words(text, span) == span
  }
}
