import json { Json }

// A stretch of a text, in bytes. It includes `start`, and stops short of `end`.
pub data Span { start: Size, end: Size } where start <= end
pub Span is Json

pub fn Span.of_text(self, text: Str) -> Str {
  claim text.slice(@start, @end) == result

  text[@start..@end]
}

pub fn Span.is_empty(self) -> Bool { @start == @end }

// Whether this is a stretch of `text` that holds something and cuts no character in two.
pub fn Span.fits(self, text: Str) -> Bool {
  not @is_empty() and text.slice(@start, @end) is not none
}

pub fn Span.overlaps(self, other: Span) -> Bool { @start < other.end and other.start < @end }

pub spec fn Span.has(self, at: Int) -> Bool { @start <= at < @end }

pub fn Span.covers(self, other: Span) -> Bool { @start <= other.start and other.end <= @end }

// Each span is over before the next one begins.
pub spec fn are_in_order(spans: [Span]) -> Bool {
  every j in 0..spans.size {
    every i in 0..j { spans[i].end <= spans[j].start }
  }
}

pub fn Span.shared_with(self, other: Span) -> Span? {
  claim every at: Size {
    (result is some(both) and both.has(at)) == (@has(at) and other.has(at))
  }

  if not @overlaps(other) { return none }
  Span { start: max(@start, other.start), end: min(@end, other.end) }
}

// The shortest span that covers both.
pub fn Span.joined(self, other: Span) -> Span {
  Span { start: min(@start, other.start), end: max(@end, other.end) }
}

pub fn Span.shifted(self, distance: Int) -> Span {
  Span { start: @start + distance, end: @end + distance }
}
