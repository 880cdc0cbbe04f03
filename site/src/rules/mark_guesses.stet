// Guesses which marks open a quotation, and which mark closes it.
import unicode
import ./apostrophes
import ./interruptions
import ./punctuation { is_dash, is_quotation_mark }
import ./span { Span }
import ./words { Character }

// In order, these are “ ” or " ", ‘ ’ or ' ', „ “, « » or 「 」, and » «.
pub type Style = double | single | low | angled | inward

// The style of the quotation that the character at `at` may open. `previous` is the last quoted
// piece before it.
pub fn style_at(text: Str, characters: [Character], at: Size, previous: Span?) -> Style? {
  mark = characters[at]
  if style_by_looks(mark) is some(style) { return style }
  if mark.value is not '\'' | '‘' { return none }

  // The third mark in 'We won', he said, '40 seats.' opens because the first did.
  if previous is some(piece) and ends_interruption(text, piece, mark) { return :single }
  if starts_word(mark) and opens_before_figure(text, characters, at) { :single } else { none }
}

// The style that a mark opens, going by the characters beside it alone.
pub fn style_by_looks(mark: Character) -> Style? {
  match mark.value {
    '“' => :double
    '"' | '”' if not apostrophes.follows_figure(mark) => :double
    '‘' if starts_word(mark) => :single
    '\'' if starts_word(mark) and not mark.after.is_digit() => :single
    '„' => :low
    '«' | '「' => :angled
    '»' if starts_word(mark) => :inward
    else => none
  }
}

// The first mark of '40 jobs,' looks like the apostrophe of '09, so the later marks decide.
fn opens_before_figure(text: Str, characters: [Character], at: Size) -> Bool {
  mark = characters[at]
  var doubtful_piece: Span? = none
  for next in characters[at + 1..] {
    if next.value != mark.value { continue }

    // It's the first piece of '40 jobs'--Ann told me--'Tom left.'
    if doubtful_piece is some(piece) and ends_interruption(text, piece, next) { return true }

    // Another quotation opens before this one has closed, as in: In '09 it was 'low.'
    if starts_word(next) { return false }
    if not can_close(next, :single) { continue }

    // Both marks could be apostrophes in '40 jobs', but not in '400 jobs' or '40 jobs,'.
    if not (apostrophes.begins_year(text, mark) and apostrophes.may_end_word(text, next)) {
      return true
    }

    doubtful_piece = Span { start: mark.span.end, end: next.span.start }
  }

  false
}

// What a mark may be doing within an open quotation.
type Role =
  | plain                   // A mark of another style, and the apostrophes in we’ll and 'em.
  | opening                 // ‘No
  | opening_or_year         // ‘09
  | closing                 // fell.’
  | likely_closing          // low’, since few such words take an apostrophe.
  | closing_or_word_ending  // workers’ or 12", with punctuation after it.
  | word_ending             // The same with a space after it, as in workers’ pay.

fn role_of(text: Str, mark: Character, style: Style) -> Role {
  if looks_like_opening(mark, style) {
    if style != :single { return :opening }
    if apostrophes.begins_elision(text, mark) { return :plain }
    return if mark.after.is_digit() { :opening_or_year } else { :opening }
  }

  if not can_close(mark, style) { return :plain }

  // Any mark may stand for inches, but only a single one can be an apostrophe.
  if style != :single and not apostrophes.follows_figure(mark) { return :closing }
  if apostrophes.may_end_word(text, mark) {
    return if mark.after.is_space() { :word_ending } else { :closing_or_word_ending }
  }

  if unicode.is_word_char(mark.before) { :likely_closing } else { :closing }
}

// The first sure closing mark. If the text ends or the next quotation opens before there's one,
// it's the best of the marks that could be.
pub fn closing_mark(text: Str, characters: [Character], opened_at: Size, style: Style) -> Size? {
  claim if result is some(at) {
    opened_at < at < characters.size
      and can_close(characters[at], style)
      and not (style == :double and surely_opens(characters[at], []))
  }

  first = characters[opened_at]
  var fallback: Size? = none, is_likely = false, inner_quotations = 0
  for at in opened_at + 1..characters.size {
    mark = characters[at]
    if not is_quotation_mark(mark.value) { continue }

    // The next quotation's mark may not look like an opening one.
    if fallback is some(closed_at) and mark.value == first.value {
      piece = Span { start: first.span.end, end: characters[closed_at].span.start }
      if ends_interruption(text, piece, mark) { break }
      if is_likely and begins_clause_with_figure(characters, at) { break }
    }

    match role_of(text, mark, style) {
      :plain => continue
      :opening | :opening_or_year if fallback is not none => break
      :opening => inner_quotations += 1
      :opening_or_year => continue
      _ if inner_quotations > 0 => inner_quotations -= 1
      :closing => return at
      :likely_closing => (fallback, is_likely) = (at, true)
      // The last mark in ‘low’ pay for the workers’ union doesn't overrule the second.
      :word_ending if is_likely => continue
      :closing_or_word_ending | :word_ending => (fallback, is_likely) = (at, false)
    }
  }

  fallback
}

// The third mark in 'low' pay. '40 jobs went,' begins a clause, so it's unlikely to be a year's.
fn begins_clause_with_figure(characters: [Character], at: Size) -> Bool {
  gap = characters[at - 1]
  characters[at].after.is_digit()
    and gap.value.is_space()
    and gap.before is ',' | ':' | '.' | '?' | '!'
}

// Whether this is the next mark like the one that opened a piece, and it ends an interruption.
fn ends_interruption(text: Str, piece: Span, mark: Character) -> Bool {
  opening = mark.span.of_text(text)
  if unicode.is_word_char(mark.before) or not text[..piece.start].ends_with(opening) {
    return false
  }

  if text[piece.end..mark.span.start].contains(" {opening}") { return false }
  (next, _) = unicode.split_prefix_where(text[mark.span.end..], c => not c.is_space())
  not words.spans(next).is_empty()
    and interruptions.is_interrupted(
      text,
      piece,
      Span { start: 0, end: next.size }.shifted(mark.span.end),
    )
}

// Whether the mark begins another quotation like the one that `first` opened.
pub fn opens_another(text: Str, mark: Character, first: Character, style: Style) -> Bool {
  if style == :single and apostrophes.begins_elision(text, mark) { return false }
  looks_like_opening(mark, style) or (mark.before == '\n' and mark.value == first.value)
}

// The quotation that it closes began in an earlier block, or has lost its opening mark.
pub fn is_stray_closing_mark(mark: Character) -> Bool {
  claim if result { is_closing_mark(mark) and not surely_opens(mark, []) }

  is_double = mark.value is '"' | '”'
  if unicode.is_letter(mark.before) {
    return is_double and (mark.after.is_space() or mark.after is ',' | '.' | ';' | ')')
  }

  // The mark in Warner Bros.’ film is an apostrophe.
  is_single = mark.value is '\'' | '’' and mark.before != '.'
  (is_double or is_single)
    and mark.before is ',' | '.' | '?' | '!'
    and (mark.after.is_space() or mark.after == ')')
}

fn looks_like_opening(mark: Character, style: Style) -> Bool {
  style_by_looks(mark) == style and mark.value != '”' and (style == :angled or starts_word(mark))
}

fn starts_word(mark: Character) -> Bool {
  if unicode.is_word_char(mark.before) or mark.after.is_space() { return false }
  if mark.before.is_space() or mark.before == '(' or unicode.is_word_char(mark.after) {
    return true
  }

  (is_dash(mark.before) or mark.before is ':' | '[')
    and (mark.after is '[' | '…' | '“' or unicode.category(mark.after) == :currency_symbol)
}

fn can_close(mark: Character, style: Style) -> Bool {
  match style {
    :double => mark.value is '"' | '”'
    :single => mark.value is '\'' | '’' and not unicode.is_word_char(mark.after)
    :low => mark.value is '“' | '”' | '"'
    :angled => mark.value is '»' | '」'
    :inward => mark.value == '«'
  }
}

pub spec fn surely_opens(mark: Character, earlier: [Character]) -> Bool {
  match mark.value {
    '„' | '「' => true
    '«' => every it in earlier { it.value != '»' }
    '“' => every it in earlier { it.value != '„' }
    '"' => mark.before is ' ' | '\n'
      and not mark.after.is_space()
      and every it in earlier { it.value != '„' }
    else => false
  }
}

pub spec fn is_closing_mark(mark: Character) -> Bool {
  mark.value is '"' | '”' | '“' | '»' | '«' | '」'
    or (mark.value is '\'' | '’'
      and (mark.after.is_space() or not unicode.is_word_char(mark.after)))
}
