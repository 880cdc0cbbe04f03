// Finds the direct quotations in an article, by their marks.
import unicode
import ./prose
import ./span { Span }
import ./words { Character }

type Style = double | single | low | angled | inward

// What follows the apostrophe in 'em or U.S.'s.
const elided_words: List<Text> = [
  "bout", "cause", "cos", "d", "em", "ll", "n", "re", "round", "s", "til", "till", "tis", "twas",
  "ve",
]

// What's between each pair of marks. A quotation inside another is just part of the outer one.
pub fn quoted_spans(text: Str) -> List<Span> {
  blocks(text).flat_map(block => {
    in_block(block.of_text(text)).map(span => span.shifted(block.start))
  })
}

// The quoted words under one underline, whether or not it takes in their marks. The halves of
// “It fell,” she said, “at noon” are joined, so that nothing can be dropped between them.
pub fn quotations(text: Str, quoted: [Span], underline: Span) -> List<Text> {
  // Set end to end, the quotations are just the quoted text under the underline, in its order. Only
  // one that has no words is left out.
  spec underlined = quoted.filter_map(span => span.shared_with(underline))
  claim any all: List<Text> {
    all.join(" ") == underlined.map(part => part.of_text(text)).join(" ")
      and result == all.filter(quotation => not words.spans(quotation).is_empty())
  }

  parts = quoted.filter_map(span => span.shared_with(underline))
  join_interrupted(text, parts).filter(quotation => not words.spans(quotation).is_empty())
}

fn join_interrupted(text: Str, parts: [Span]) -> List<Text> {
  spec pieces = parts.map(part => part.of_text(text))
  claim result.join(" ") == pieces.join(" ")

  var found = List<Text>()
  for i, part in parts {
    invariant found.is_empty() == (i == 0)
    invariant found.join(" ") == pieces[..i].join(" ")

    if i > 0 and are_one_quotation(text, parts[i - 1], part) {
      found[found.size - 1].add(" {part.of_text(text)}")
    } else {
      found.push(part.of_text(text))
    }
  }

  found
}

fn are_one_quotation(text: Str, first: Span, second: Span) -> Bool {
  is_interrupted(text, first, second) or picks_up_in_lowercase(text, first, second)
}

// Whether the pieces have words between them, set off at each end by a comma or a dash, and no
// sentence ends there.
fn is_interrupted(text: Str, first: Span, second: Span) -> Bool {
  stretch = first.joined(second).of_text(text)
  all = words.spans(stretch).map(word => word.shifted(first.start))
  between = all.filter(word => first.end <= word.start and word.end <= second.start)
  if between.is_empty() or blocks(stretch).size > 1 { return false }

  // The punctuation may be inside the marks, so this looks as far as the nearest quoted words.
  last_quoted = all.last_where(word => word.end <= first.end)
    else Span { ..first, end: first.start }
  next_quoted = all.first_where(word => second.start <= word.start)?.start else second.end
  attribution = between[0].joined(between[between.size - 1])
  has_pause(text[last_quoted.end..attribution.start])
    and has_pause(text[attribution.end..next_quoted])
    and prose.is_one_sentence(text[attribution.start..second.start])
    // The sentence goes on in “Stop!” — he paused — “now.”
    and (starts_in_lowercase(attribution.of_text(text))
      or prose.is_one_sentence(text[last_quoted.start..attribution.end]))
}

// Whether what lies between two words has a comma or a dash. The hyphen in “pro”-war isn't one.
fn has_pause(gap: Str) -> Bool {
  is_hyphen = gap.count("-") == 1 and not gap.char_list().any(c => c.is_space())
  gap.char_list().any(c => c is ',' | '，' | '、' | '،' or (prose.is_dash(c) and not is_hyphen))
}

// A speaker's sentence can outlast the writer's, as in “I did,” he said. Then he added, “take it.”
fn picks_up_in_lowercase(text: Str, first: Span, second: Span) -> Bool {
  (between, _) = text[first.end..second.start].cut_last(' ')
  first.of_text(text).ends_with(",")
    and between.ends_with(",")
    and starts_in_lowercase(second.of_text(text))
}

fn starts_in_lowercase(text: Str) -> Bool {
  text.first_chars(1).char_list().any(c => unicode.is_lower(c))
}

// Text from an e-mail or a PDF breaks lines in mid-quotation, so only a blank line ends a block.
fn blocks(text: Str) -> List<Span> {
  var found = List<Span>()
  for line in prose.paragraphs(text) {
    if found.last() is some(block) and text[block.end..line.start].count("\n") == 1 {
      found[found.size - 1] = block.joined(line)
    } else {
      found.push(line)
    }
  }

  found
}

fn in_block(text: Str) -> List<Span> {
  characters = words.characters(text)
  var found = List<Span>(), resume_at = 0
  for at, mark in characters {
    if at < resume_at { continue }
    if is_stray_closing_mark(mark) {
      add_or_continue(edit found, Span {
        start: characters[resume_at].span.start,
        end: mark.span.start,
      })

      resume_at = at + 1
      continue
    }

    is_single = is_unlikely_opening(text, characters, at, found.last())
    style: Style = if is_single { :single } else { style_opened_by(mark) else continue }
    if closing_mark(text, characters, at, style) is some(closed_at) {
      found.push(Span { start: mark.span.end, end: characters[closed_at].span.start })
      resume_at = closed_at + 1
    } else if style != :single
        or at == 0
        or mark.before == '\n'
        or not may_be_apostrophe(text, mark) {
      // A speech of several paragraphs is only closed in its last one.
      length =
        characters[at..].find_where(it => precedes_quoted_line(it)) else (characters.size - at)
      resume_at = at + length
      found.push(Span { start: mark.span.end, end: characters[resume_at - 1].span.end })
    }
  }

  found
}

fn add_or_continue(edit found: List<Span>, span: Span) {
  if found.last() is some(open) and open.end == span.start {
    found[found.size - 1] = open.joined(span)
  } else {
    found.push(span)
  }
}

// The quotation that it closes began in an earlier block, or has lost its opening mark.
fn is_stray_closing_mark(mark: Character) -> Bool {
  is_double = mark.value is '"' | '”'
  if unicode.is_letter(mark.before) {
    return is_double and (mark.after.is_space() or mark.after is ',' | '.' | ';' | ')')
  }

  // The mark in Warner Bros.’ film is an apostrophe.
  is_single = mark.value is '\'' | '’' and mark.before != '.'
  (is_double or is_single)
    and mark.before is ',' | '.' | '?' | '!'
    and (mark.after.is_space() or mark.after == ')')
}

fn precedes_quoted_line(character: Character) -> Bool {
  character.value == '\n' and character.after is '“' | '"' | '‘' | '\'' | '„' | '«'
}

fn style_opened_by(mark: Character) -> Style? {
  match mark.value {
    '“' => :double
    '"' | '”' if not follows_figure(mark) => :double
    '‘' if starts_word(mark) => :single
    '\'' if starts_word(mark) and not mark.after.is_digit() => :single
    '„' => :low
    '«' | '「' => :angled
    '»' if starts_word(mark) => :inward
    else => none
  }
}

// The first mark of '40 jobs,' looks like the apostrophe of '09, so the marks around it decide.
fn is_unlikely_opening(text: Str, characters: [Character], at: Size, previous: Span?) -> Bool {
  mark = characters[at]
  if mark.value is not '\'' | '‘' or style_opened_by(mark) is not none { return false }
  if previous is some(piece) and reopens(text, piece, mark) { return true }
  if not starts_word(mark) { return false }
  var closed: Span? = none
  for next in characters[at + 1..] {
    if next.value != mark.value { continue }
    if closed is some(piece) and reopens(text, piece, next) { return true }
    if starts_word(next) { return false }
    if not can_close(next, :single) { continue }
    if next.before is ',' | '.' | '?' | '!' { return true }
    closed = Span { start: mark.span.end, end: next.span.start }
  }

  false
}

// Whether this is the next mark like the one that opened a piece, and it ends an interruption.
fn reopens(text: Str, piece: Span, mark: Character) -> Bool {
  opening = mark.span.of_text(text)
  if unicode.is_word_char(mark.before) or not text[..piece.start].ends_with(opening) {
    return false
  }

  if text[piece.end..mark.span.start].contains(" {opening}") { return false }
  (next, _) = unicode.split_prefix_where(text[mark.span.end..], c => not c.is_space())
  not words.spans(next).is_empty()
    and is_interrupted(text, piece, Span { start: 0, end: next.size }.shifted(mark.span.end))
}

fn closing_mark(text: Str, characters: [Character], opened_at: Size, style: Style) -> Size? {
  start = characters[opened_at].span.end
  var doubtful: Size? = none, depth = 0
  for at in opened_at + 1..characters.size {
    mark = characters[at]
    if doubtful is some(closed_at)
        and reopens(text, Span { start, end: characters[closed_at].span.start }, mark) {
      break
    }

    if style_opened_by(mark) == style
        and mark.value != '”'
        and (style == :angled or starts_word(mark)) {
      if style == :single and begins_elision(text, mark) { continue }
      if doubtful is not none { break }
      if style != :single or not mark.after.is_digit() { depth += 1 }
    } else if can_close(mark, style) {
      if depth > 0 {
        depth -= 1
      } else if not may_be_part_of_word(mark, style) {
        return at
      } else if not looks_possessive(mark) or is_usual_in_word(characters[doubtful else at]) {
        doubtful = at
      }
    }
  }

  doubtful
}

fn starts_word(mark: Character) -> Bool {
  if unicode.is_word_char(mark.before) or mark.after.is_space() { return false }
  if mark.before.is_space() or mark.before == '(' or unicode.is_word_char(mark.after) {
    return true
  }

  prose.is_dash(mark.before)
    and (mark.after is '[' | '…' or unicode.category(mark.after) == :currency_symbol)
}

fn can_close(mark: Character, style: Style) -> Bool {
  match style {
    :double => mark.value is '"' | '”'
    :single => mark.value is '\'' | '’' and not unicode.is_word_char(mark.after)
    :low => mark.value is '“' | '”' | '"'
    :angled => mark.value is '»' | '」'
    :inward => mark.value == '«'
  }
}

// The marks in workers', ol' and 12" only close a quotation if no later one does.
fn may_be_part_of_word(mark: Character, style: Style) -> Bool {
  follows_figure(mark) or (style == :single and unicode.is_word_char(mark.before))
}

// Such a mark isn't enough to overrule the one in ‘low’ pay for the workers’ union.
fn looks_possessive(mark: Character) -> Bool { is_usual_in_word(mark) and mark.after.is_space() }

fn is_usual_in_word(mark: Character) -> Bool {
  follows_figure(mark) or mark.before.lower_ascii() is 's' | 'n'
}

fn follows_figure(mark: Character) -> Bool {
  mark.before.is_digit() or unicode.category(mark.before) == :other_number
}

fn may_be_apostrophe(text: Str, mark: Character) -> Bool {
  mark.after.is_digit() or begins_elision(text, mark)
}

// The marks in 'em and ‘90s look as if they opened a quotation.
fn begins_elision(text: Str, mark: Character) -> Bool {
  (word, _) = unicode.split_prefix_where(text[mark.span.end..], c => unicode.is_word_char(c))
  elided_words.has(word.lower_ascii()) or (mark.after.is_digit() and word.ends_with("0s"))
}
