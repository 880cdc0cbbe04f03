// Says where a hyphen makes one word of two, as in non-toxic.
import unicode
import ./prose
import ./span { Span }
import ./words

// The gap between two words has any hyphens, and then any spacing.
type Hyphens = single | soft | other
type Spacing = closed_up | line_break | other

table joins(hyphens: Hyphens, spacing: Spacing, could_be_minus: Bool) -> Bool {
  :single          | :closed_up  | false => true  // It's a minus in 气温-3度.
  :single or :soft | :line_break | _     => true  // A soft hyphen shows when it ends a line.
  _                | _           | _     => false
}

// Whether `at` is in or beside a gap that joins two words, with a letter or a digit on each side.
pub fn is_at_hyphen(text: Str, at: Size) -> Bool {
  (left, lead) = unicode.split_suffix_where(text[..at], c => is_in_gap(c))
  (trail, right) = unicode.split_prefix_where(text[at..], c => is_in_gap(c))
  gap = "{lead}{trail}"
  (hyphens, spacing) = unicode.split_prefix_where(gap, c => is_hyphen_or_unseen(c))
  if hyphens.is_empty() { return false }
  var earlier = left, later = right
  (before, after) = (earlier.next_back() else ' ', later.next_char() else ' ')
  unicode.is_word_char(before)
    and unicode.is_word_char(after)
    and joins(hyphens_in(hyphens), spacing_in(spacing), words.is_minus_between(before, after))
}

fn hyphens_in(part: Str) -> Hyphens {
  match part.char_list().count(c => not unicode.is_default_ignorable(c)) {
    0 if part.contains("\u{ad}") => :soft
    1 => :single
    else => :other
  }
}

fn spacing_in(part: Str) -> Spacing {
  if part.is_empty() { return :closed_up }
  is_blank = part.char_list().all(c => c.is_space() or unicode.is_default_ignorable(c))
  if is_blank and part.count("\n") == 1 { :line_break } else { :other }
}

fn is_in_gap(c: Char) -> Bool { is_hyphen_or_unseen(c) or c.is_space() }

fn is_hyphen_or_unseen(c: Char) -> Bool {
  c is '-' | '\u{2010}' | '\u{2011}' | '\u{fe63}' | '\u{ff0d}' or unicode.is_default_ignorable(c)
}

// A word with all that hyphens join to it.
pub fn hyphenated(text: Str, word: Span) -> Span {
  var span = word
  while is_at_hyphen(text, span.start) and prose.word_before(text, span.start) is some(part) {
    span = span.joined(part)
  }

  while is_at_hyphen(text, span.end) and prose.word_after(text, span.end) is some(part) {
    span = span.joined(part)
  }

  span
}
