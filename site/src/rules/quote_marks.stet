// Finds what an article has between quotation marks.
import unicode
import ./interruptions
import ./prose
import ./punctuation { is_dash, is_quotation_mark, may_resume_speech }
import ./span { Span }
import ./words { Character }

type Style = double | single | low | angled | inward

// What follows the apostrophe in 'em or U.S.'s.
const elided_words: List<Text> = [
  "bout", "cause", "cos", "d", "em", "ll", "n", "re", "round", "s", "til", "till", "tis", "twas",
  "ve",
]

// These end in an apostrophe, as plurals do in the possessive.
const clipped_words: List<Text> = ["bros.", "lil", "mo", "o", "ol", "po", "th", "u.s.", "wi", "yo"]

// What's between each pair of marks. A quotation inside another is just part of the outer one.
pub fn quoted_spans(text: Str) -> List<Span> {
  claim every block in joined_blocks(text) {
    misses_no_opening(result, block.of_text(text), block.start)
  }

  claim every span in result {
    any block in joined_blocks(text) {
      may_end_at(
        words.characters(block.of_text(text)),
        block.end - block.start,
        span.end - block.start,
      )
    }
  }

  all = joined_blocks(text)
  var found = List<Span>()
  for at, block in all {
    invariant every done in all[..at] { misses_no_opening(found, done.of_text(text), done.start) }

    found.append(in_block(block.of_text(text)).map(span => span.shifted(block.start)))
  }

  found
}

// What follows each opening mark of a block is quoted. The block begins at `from` in the article.
pub spec fn misses_no_opening(quoted: [Span], block: Str, from: Int) -> Bool {
  all = words.characters(block)
  every i, mark in all {
    if surely_opens(mark, all[..i]) {
      any span in quoted { span.start <= from + mark.span.end <= span.end }
    }
  }
}

pub spec fn surely_opens(mark: Character, earlier: [Character]) -> Bool {
  match mark.value {
    '„' | '「' => true
    '«' => every it in earlier { it.value != '»' }
    '“' => every it in earlier { it.value != '„' }
    '"' => mark.before is ' ' | '\n'
      and not mark.after.is_space()
      and every it in earlier { it.value != '„' }
    else => false
  }
}

// A quotation stops only at a closing mark, before a line that opens another, or with its block.
pub spec fn may_end_at(block: [Character], size: Int, end: Int) -> Bool {
  end == size or any it in block {
    it.span.start == end
      and (is_closing_mark(it)
        or (it.value == '\n' and it.after is '“' | '"' | '‘' | '\'' | '„' | '«'))
  }
}

pub spec fn is_closing_mark(mark: Character) -> Bool {
  mark.value is '"' | '”' | '“' | '»' | '«' | '」'
    or (mark.value is '\'' | '’'
      and (mark.after.is_space() or not unicode.is_word_char(mark.after)))
}

// Those of the quoted pieces that have a mark at each end, with their marks. So are any just inside
// them, and all are in the order that they open.
pub fn from_mark_to_mark(text: Str, quoted: [Span]) -> List<Span> {
  inner = quoted.flat_map(piece => {
    part = piece.of_text(text)
    marked_pairs(part, quoted_spans(part)).map(it => it.shifted(piece.start))
  })

  (marked_pairs(text, quoted) + inner).sorted_by(it => it.start)
}

fn marked_pairs(text: Str, quoted: [Span]) -> List<Span> {
  var found = List<Span>()
  for i, piece in quoted {
    var before = text[..piece.start], after = text[piece.end..]
    (opening, closing) = (before.next_back() else ' ', after.next_char() else ' ')
    start = piece.start - opening.utf8_size()

    // A piece that has lost its opening mark begins at the closing mark of the one before.
    if is_quotation_mark(opening)
        and is_quotation_mark(closing)
        and (i == 0 or quoted[i - 1].end != start) {
      found.push(Span { start, end: piece.end + closing.utf8_size() })
    }
  }

  found
}

// A page break can put a blank line in mid-quotation, so the blocks that one runs over are joined.
fn joined_blocks(text: Str) -> List<Span> {
  claim every block in prose.blocks(text) {
    any joined in result { joined.covers(block) }
  }

  characters = words.characters(text)
  var found = List<Span>(), quoted_until: Size = 0
  for block in prose.blocks(text) {
    if found.last() is some(begun) and block.start < quoted_until {
      found[found.size - 1] = begun.joined(block)
    } else {
      found.push(block)
    }

    if quoted_until < block.end {
      rest = Span { ..block, start: max(block.start, quoted_until) }
      if late_closing_mark(text, characters, rest) is some(mark) { quoted_until = mark.span.end }
    }
  }

  found
}

// The mark in a later block that closes this one's last quotation, before another like it opens.
fn late_closing_mark(text: Str, characters: [Character], block: Span) -> Character? {
  last = (try in_block(block.of_text(text)).last()).shifted(block.start)
  opened_at = characters.partition_point(it => it.span.end < last.start)
  opening = characters[opened_at]
  style: Style = if opening.value is '\'' | '‘' { :single } else { try style_opened_by(opening) }
  later = characters.partition_point(it => it.span.start < block.end)
  reach = characters[later..].find_where(it => opens_another(text, it, opening, style))
    else (characters.size - later)
  closed_at = try closing_mark(text, characters[..later + reach], opened_at, style)

  // The mark in workers’ is too weak a sign, unless the quotation was plainly left open.
  is_left_open =
    last.end == block.end and not (style == :single and may_be_apostrophe(text, opening))
  mark = characters[closed_at]
  if closed_at >= later and (is_left_open or not is_usual_in_word(text, mark)) {
    mark
  } else {
    none
  }
}

fn opens_another(text: Str, mark: Character, first: Character, style: Style) -> Bool {
  if style == :single and begins_elision(text, mark) { return false }
  looks_like_opening(mark, style) or (mark.before == '\n' and mark.value == first.value)
}

fn in_block(text: Str) -> List<Span> {
  claim misses_no_opening(result, text, 0)
  claim every span in result { may_end_at(words.characters(text), text.size, span.end) }

  characters = words.characters(text)
  var found = List<Span>(), resume_at = 0
  for at, mark in characters {
    invariant every span in found { may_end_at(characters, text.size, span.end) }
    invariant every i in 0..max(at, resume_at) {
      if surely_opens(characters[i], characters[..i]) {
        any span in found { span.start <= characters[i].span.end <= span.end }
      }
    }

    if at < resume_at { continue }
    if is_stray_closing_mark(mark) {
      add_or_continue(edit found, Span {
        start: characters[resume_at].span.start,
        end: mark.span.start,
      })

      resume_at = at + 1
    } else if opened_by(text, characters, at, found.last()) is some((span, next)) {
      found.push(span)
      resume_at = next
    }
  }

  found
}

// The quotation that the character at `at` opens, and the first character that comes after it.
fn opened_by(text: Str, characters: [Character], at: Size, previous: Span?) -> (Span, Size)? {
  proved require at < characters.size and words.lie_end_to_end(characters, text.size)
  claim if surely_opens(characters[at], []) { result is not none }
  claim if result is some((span, next)) {
    at < next <= characters.size
      and may_end_at(characters, text.size, span.end)
      and every i in at..next {
        if surely_opens(characters[i], characters[..i]) {
          span.start <= characters[i].span.end <= span.end
        }
      }
  }

  mark = characters[at]
  is_single = is_unlikely_opening(text, characters, at, previous)
  style: Style = if is_single { :single } else { try style_opened_by(mark) }
  if style == :single and mark.before == '.' and begins_elision(text, mark) { return none }
  if closing_mark(text, characters, at, style) is some(closed_at) {
    return (Span { start: mark.span.end, end: characters[closed_at].span.start }, closed_at + 1)
  }

  starts_line = at == 0 or mark.before == '\n'
  if style == :single and not starts_line and may_be_apostrophe(text, mark) { return none }

  // A speech of several paragraphs is only closed in its last one.
  length = characters[at..].find_where(it => precedes_quoted_line(it)) else (characters.size - at)
  (Span { start: mark.span.end, end: characters[at + length - 1].span.end }, at + length)
}

fn add_or_continue(edit found: List<Span>, span: Span) {
  claim every was in old found {
    any it in found { it.covers(was) }
  }

  claim every it in found { it.end == span.end or (old found).has(it) }

  if found.last() is some(open) and open.end == span.start {
    found[found.size - 1] = open.joined(span)
  } else {
    found.push(span)
  }
}

// The quotation that it closes began in an earlier block, or has lost its opening mark.
fn is_stray_closing_mark(mark: Character) -> Bool {
  claim if result { is_closing_mark(mark) and not surely_opens(mark, []) }

  is_double = mark.value is '"' | '”'
  if unicode.is_letter(mark.before) {
    return is_double and (mark.after.is_space() or mark.after is ',' | '.' | ';' | ')')
  }

  // The mark in Warner Bros.’ film is an apostrophe.
  is_single = mark.value is '\'' | '’' and mark.before != '.'
  (is_double or is_single)
    and mark.before is ',' | '.' | '?' | '!'
    and (mark.after.is_space() or mark.after == ')')
}

fn precedes_quoted_line(character: Character) -> Bool {
  character.value == '\n' and may_resume_speech(character.after)
}

fn style_opened_by(mark: Character) -> Style? {
  match mark.value {
    '“' => :double
    '"' | '”' if not follows_figure(mark) => :double
    '‘' if starts_word(mark) => :single
    '\'' if starts_word(mark) and not mark.after.is_digit() => :single
    '„' => :low
    '«' | '「' => :angled
    '»' if starts_word(mark) => :inward
    else => none
  }
}

// The first mark of '40 jobs,' looks like the apostrophe of '09, so the marks around it decide.
fn is_unlikely_opening(text: Str, characters: [Character], at: Size, previous: Span?) -> Bool {
  mark = characters[at]
  if mark.value is not '\'' | '‘' or style_opened_by(mark) is not none { return false }
  if previous is some(piece) and reopens(text, piece, mark) { return true }
  if not starts_word(mark) { return false }
  var closed: Span? = none
  for next in characters[at + 1..] {
    if next.value != mark.value { continue }
    if closed is some(piece) and reopens(text, piece, next) { return true }
    if starts_word(next) { return false }
    if not can_close(next, :single) { continue }
    if not looks_like_year(text, mark) or not is_usual_in_word(text, next) { return true }
    closed = Span { start: mark.span.end, end: next.span.start }
  }

  false
}

fn looks_like_year(text: Str, mark: Character) -> Bool {
  (rest, _) = unicode.split_prefix_where(text[mark.span.end..], c => not c.is_space())
  word = words.keys(rest).first() else return false
  digits = word.strip_suffix("'s") else word.strip_suffix("s") else word
  digits.size == 2 and digits.parse_digits(10) is not none
}

// Whether this is the next mark like the one that opened a piece, and it ends an interruption.
fn reopens(text: Str, piece: Span, mark: Character) -> Bool {
  opening = mark.span.of_text(text)
  if unicode.is_word_char(mark.before) or not text[..piece.start].ends_with(opening) {
    return false
  }

  if text[piece.end..mark.span.start].contains(" {opening}") { return false }
  (next, _) = unicode.split_prefix_where(text[mark.span.end..], c => not c.is_space())
  not words.spans(next).is_empty()
    and interruptions.is_interrupted(
      text,
      piece,
      Span { start: 0, end: next.size }.shifted(mark.span.end),
    )
}

fn closing_mark(text: Str, characters: [Character], opened_at: Size, style: Style) -> Size? {
  claim if result is some(at) {
    opened_at < at < characters.size
      and can_close(characters[at], style)
      and not (style == :double and surely_opens(characters[at], []))
  }

  start = characters[opened_at].span.end
  var doubtful: Size? = none, depth = 0
  for at in opened_at + 1..characters.size {
    mark = characters[at]
    if doubtful is some(closed_at) and mark.value == characters[opened_at].value {
      closing = characters[closed_at]
      if reopens(text, Span { start, end: closing.span.start }, mark) { break }
      if not is_usual_in_word(text, closing)
          and mark.after.is_digit()
          and follows_punctuation(characters, at) {
        break
      }
    }

    if looks_like_opening(mark, style) {
      if style == :single and begins_elision(text, mark) { continue }
      if doubtful is not none { break }
      if style != :single or not mark.after.is_digit() { depth += 1 }
    } else if can_close(mark, style) {
      if depth > 0 {
        depth -= 1
      } else if not may_be_part_of_word(text, mark, style) {
        return at
      } else if not looks_possessive(text, mark)
          or is_usual_in_word(text, characters[doubtful else at]) {
        doubtful = at
      }
    }
  }

  doubtful
}

fn looks_like_opening(mark: Character, style: Style) -> Bool {
  style_opened_by(mark) == style and mark.value != '”' and (style == :angled or starts_word(mark))
}

// The third mark in 'low' pay. '40 jobs went,' begins a clause, so it's unlikely to be a year's.
fn follows_punctuation(characters: [Character], at: Size) -> Bool {
  gap = characters[at - 1]
  gap.value.is_space() and gap.before is ',' | ':' | '.' | '?' | '!'
}

fn starts_word(mark: Character) -> Bool {
  if unicode.is_word_char(mark.before) or mark.after.is_space() { return false }
  if mark.before.is_space() or mark.before == '(' or unicode.is_word_char(mark.after) {
    return true
  }

  (is_dash(mark.before) or mark.before is ':' | '[')
    and (mark.after is '[' | '…' | '“' or unicode.category(mark.after) == :currency_symbol)
}

fn can_close(mark: Character, style: Style) -> Bool {
  match style {
    :double => mark.value is '"' | '”'
    :single => mark.value is '\'' | '’' and not unicode.is_word_char(mark.after)
    :low => mark.value is '“' | '”' | '"'
    :angled => mark.value is '»' | '」'
    :inward => mark.value == '«'
  }
}

// The marks in workers', ol' and 12" only close a quotation if no later one does.
fn may_be_part_of_word(text: Str, mark: Character, style: Style) -> Bool {
  follows_figure(mark)
    or (style == :single and (unicode.is_word_char(mark.before) or ends_clipped_word(text, mark)))
}

// Such a mark isn't enough to overrule the one in ‘low’ pay for the workers’ union.
fn looks_possessive(text: Str, mark: Character) -> Bool {
  is_usual_in_word(text, mark) and mark.after.is_space()
}

fn is_usual_in_word(text: Str, mark: Character) -> Bool {
  follows_figure(mark) or mark.before.lower_ascii() is 's' | 'n' or ends_clipped_word(text, mark)
}

fn ends_clipped_word(text: Str, mark: Character) -> Bool {
  (_, word) =
    unicode.split_suffix_where(text[..mark.span.start], c => unicode.is_word_char(c) or c == '.')
  clipped_words.has(word.lower_ascii())
}

fn follows_figure(mark: Character) -> Bool {
  mark.before.is_digit() or unicode.category(mark.before) == :other_number
}

fn may_be_apostrophe(text: Str, mark: Character) -> Bool {
  mark.after.is_digit() or begins_elision(text, mark)
}

// The marks in 'em and ‘90s look as if they opened a quotation.
fn begins_elision(text: Str, mark: Character) -> Bool {
  (word, _) = unicode.split_prefix_where(text[mark.span.end..], c => unicode.is_word_char(c))
  elided_words.has(word.lower_ascii()) or (mark.after.is_digit() and word.ends_with("0s"))
}
