// Follows a stretch of a text through an edit, by a diff of its words.
import diff
import ./span { Span }

// A stretch of the old text, and what took its place in the new one.
pub data Edit { before: Span, after: Span }

pub fn edits(before: Str, after: Str) -> List<Edit> {
  var found = List<Edit>(), old_at = 0, new_at = 0, follows_edit = false
  for segment in diff.words(before, after) {
    var change = Edit {
      before: Span { start: old_at, end: old_at },
      after: Span { start: new_at, end: new_at },
    }

    if segment.kind != :added { old_at += segment.text.size }
    if segment.kind != :removed { new_at += segment.text.size }
    if segment.kind != :same {
      if follows_edit and found.pop() is some(begun) { change = begun }
      found.push(Edit {
        before: Span { ..change.before, end: old_at },
        after: Span { ..change.after, end: new_at },
      })
    }

    follows_edit = segment.kind != :same
  }

  found
}

// Where the span is once the changes are made. An end that falls in a rewritten stretch moves
// outward, to take in the new words.
pub fn span_after(span: Span, changes: [Edit]) -> Span {
  var start = span.start, end = span.end
  if changes.last_where(it => it.before.start <= span.start) is some(change) {
    start = if start < change.before.end {
      change.after.start
    } else {
      change.after.end + start - change.before.end
    }
  }

  if changes.last_where(it => it.before.start < span.end) is some(change) {
    end = change.after.end + max(0, end - change.before.end)
  }

  Span { start, end }
}
