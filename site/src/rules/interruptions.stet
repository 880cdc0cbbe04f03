// Decides which quoted pieces are one quotation that the writer has interrupted.
import unicode
import ./prose
import ./punctuation { is_dash }
import ./span { Span }
import ./words

// The pieces, grouped by quotation.
pub fn join_interrupted(text: Str, parts: [Span]) -> List<List<Span>> {
  claim result.flat_map(pieces => pieces) == parts

  var found = List<List<Span>>()
  for i, part in parts {
    invariant found.is_empty() == (i == 0)
    invariant found.flat_map(pieces => pieces) == parts[..i]

    if i > 0 and are_one_quotation(text, parts[i - 1], part) {
      found[found.size - 1].push(part)
    } else {
      found.push([part])
    }
  }

  found
}

fn are_one_quotation(text: Str, first: Span, second: Span) -> Bool {
  is_interrupted(text, first, second) or picks_up_in_lowercase(text, first, second)
}

// Whether the pieces have words between them, set off at each end by a comma or a dash, and no
// sentence ends there.
pub fn is_interrupted(text: Str, first: Span, second: Span) -> Bool {
  if prose.blocks(text[first.end..second.start]).size > 1 { return false }
  stretch = first.joined(second).of_text(text)
  all = words.spans(stretch).map(word => word.shifted(first.start))
  between = all.filter(word => first.end <= word.start and word.end <= second.start)
  if between.is_empty() { return false }

  // The punctuation may be inside the marks, so this looks as far as the nearest quoted words.
  last_quoted = all.last_where(word => word.end <= first.end)
    else Span { ..first, end: first.start }
  next_quoted = all.first_where(word => second.start <= word.start)?.start else second.end
  attribution = between[0].joined(between[between.size - 1])
  has_pause(text[last_quoted.end..attribution.start])
    and has_pause(text[attribution.end..next_quoted])
    and prose.is_one_sentence(text[attribution.start..second.start])
    // The sentence goes on in “Stop!” — he paused — “now.”
    and (starts_in_lowercase(attribution.of_text(text))
      or prose.is_one_sentence(text[last_quoted.start..attribution.end]))
}

// Whether what lies between two words has a comma or a dash. The hyphen in “pro”-war isn't one.
fn has_pause(gap: Str) -> Bool {
  is_hyphen = gap.count("-") == 1 and not gap.char_list().any(c => c.is_space())
  gap.char_list().any(c => c is ',' | '，' | '、' | '،' or (is_dash(c) and not is_hyphen))
}

// A speaker's sentence can outlast the writer's, as in “I did,” he said. Then he added, “take it.”
fn picks_up_in_lowercase(text: Str, first: Span, second: Span) -> Bool {
  (between, _) = text[first.end..second.start].cut_last(' ')
  first.of_text(text).ends_with(",")
    and between.ends_with(",")
    and starts_in_lowercase(second.of_text(text))
}

fn starts_in_lowercase(text: Str) -> Bool {
  text.first_chars(1).char_list().any(c => unicode.is_lower(c))
}
