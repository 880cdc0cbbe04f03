// Finds a text's lines, blocks and sentences, and tidies what someone has selected in it.
import unicode
import ./punctuation { encloses, is_certain_stop, is_dash, may_follow_stop }
import ./span { Span }
import ./words

const abbreviations: List<Text> = [
  "Mr", "Mrs", "Ms", "Dr", "Prof", "St", "Gov", "Sen", "Rep", "Gen", "Capt", "Lt", "Sgt", "vs",
  "Jan", "Feb", "Aug", "Sept", "Oct", "Nov", "Dec",
]

// A click stops at these, but a verdict's sentence doesn't.
const rarer_abbreviations: List<Text> = [
  "Adm.", "Amb.", "Assn.", "Asst.", "Atty.", "Ave.", "Blvd.", "Brig.", "Bros.", "Cmdr.", "Co.",
  "Col.", "Corp.", "Cpl.", "Dept.", "Det.", "Drs.", "Fr.", "Ft.", "Hon.", "Inc.", "Insp.", "Jr.",
  "Ltd.", "Maj.", "Messrs.", "Msgr.", "Mt.", "Pres.", "Pvt.", "Rd.", "Reps.", "Rev.", "Sec.",
  "Sens.", "Sr.", "Supt.", "Univ.",
]

// Each line that isn't blank.
pub fn lines(text: Str) -> List<Span> {
  var found = List<Span>(), start = 0
  for line in text.split('\n') {
    if trimmed(text, Span { start, end: start + line.size }) is some(span) { found.push(span) }
    start += line.size + 1
  }

  found
}

// Each run of lines between blank ones. In text from an e-mail or a PDF, that's a paragraph.
pub fn blocks(text: Str) -> List<Span> {
  claim every line in lines(text) {
    any block in result { block.covers(line) }
  }

  var found = List<Span>()
  for line in lines(text) {
    if found.last() is some(block) and text[block.end..line.start].count("\n") == 1 {
      found[found.size - 1] = block.joined(line)
    } else {
      found.push(line)
    }
  }

  found
}

pub fn on_one_line(text: Str) -> Text { lines(text).map(line => line.of_text(text)).join(" ") }

// The sentences that a click or an arrow key selects. They're a guess, and stop with their line.
pub fn click_sentences(text: Str) -> List<Span> {
  lines(text).flat_map(line => click_sentences_in(text, line))
}

pub fn click_sentences_in(text: Str, line: Span) -> List<Span> {
  part = line.of_text(text)
  var found = List<Span>(), start = 0
  for at, byte in part.bytes {
    if byte == ' ' and ends_sentence(part[start..at]) and starts_sentence(part[at..]) {
      found.push(Span { start, end: at })
      start = at
    }
  }

  found.push(Span { start, end: part.size })
  found.filter_map(span => trimmed(text, span.shifted(line.start)))
}

// The sentences that a verdict goes by, and that a search offers. Ending one too soon could clear a
// claim wrongly, so these run on past a single line break, and past more kinds of abbreviation.
pub fn verdict_sentences(text: Str) -> List<Span> {
  var found = List<Span>()
  for part in click_sentences(text) {
    if found.last() is some(begun) and runs_on(text, begun, part) {
      found[found.size - 1] = begun.joined(part)
    } else {
      found.push(part)
    }
  }

  found
}

pub fn is_one_sentence(text: Str) -> Bool {
  verdict_sentences(text).size == 1 and not text.char_list().any(c => is_certain_stop(c))
}

fn runs_on(text: Str, begun: Span, next: Span) -> Bool {
  if text[begun.end..next.start].count("\n") > 1 { return false }
  (bare, _) = unicode.split_suffix_where(begun.of_text(text), c => c.is_space() or encloses(c))
  (_, tail) = unicode.split_suffix_where(bare, c => not c.is_space() and not is_dash(c))
  (_, last_word) = unicode.split_prefix_where(tail, c => encloses(c))
  if last_word.char_list().last() is some(last) and is_certain_stop(last) { return false }
  rarer_abbreviations.has(last_word)
    or is_reference(last_word, next.of_text(text))
    or not (ends_sentence(last_word) and starts_sentence(next.of_text(text)))
}

// A short word with a stop is taken for an abbreviation if a figure follows, as in No. 2 or Sep. 3.
fn is_reference(word: Str, rest: Str) -> Bool {
  word.ends_with(".") and word.char_count() <= 4 and rest.first_chars(1).to_int() is not none
}

fn ends_sentence(text: Str) -> Bool {
  (bare, _) = unicode.split_suffix_where(text, c => may_follow_stop(c))
  if bare.ends_with("?") or bare.ends_with("!") { return true }
  before_stop = bare.strip_suffix(".") else return false
  (_, last_word) = unicode.split_suffix_where(before_stop, c => not c.is_space() and c != '.')
  is_initial = last_word.char_count() <= 1 and last_word.to_int() is none
  not is_initial and not abbreviations.has(last_word)
}

fn starts_sentence(text: Str) -> Bool {
  var rest = text.trim_start()
  rest.next_char() is some(first) and not unicode.is_lower(first) and first != '.'
}

// The span without the spaces at its ends, or none if it holds nothing else.
fn trimmed(text: Str, span: Span) -> Span? {
  (leading, rest) = unicode.split_prefix_where(span.of_text(text), c => c.is_space())
  (kept, _) = unicode.split_suffix_where(rest, c => c.is_space())
  if kept.is_empty() { return none }
  Span { start: 0, end: kept.size }.shifted(span.start + leading.size)
}

// What follows an underline often begins with a comma or a dash.
pub fn without_leading_punctuation(text: Str, span: Span) -> Span? {
  (leading, rest) = unicode.split_prefix_where(span.of_text(text), c => c is ',' | ';' | ':' | '—')
  if not rest.char_list().any(c => unicode.is_word_char(c)) { return none }
  trimmed(text, Span { ..span, start: span.start + leading.size })
}

// Widens a selection to whole words, so that "unsafe" can't be cited as "safe".
pub fn whole_words(text: Str, selected: Span) -> Span? {
  var span = try trimmed(text, selected)
  for line in lines(text).filter(it => it.overlaps(selected)) {
    for word in words_in(text, line) {
      if word.overlaps(span) { span = span.joined(word) }
    }
  }

  if words.spans(span.of_text(text)).is_empty() { none } else { span }
}

// The first word that begins at `at` or later.
pub fn word_after(text: Str, at: Size) -> Span? {
  for line in lines(text).filter(it => it.end > at) {
    if words_in(text, line).first_where(it => it.start >= at) is some(word) { return word }
  }

  none
}

// The last word that's over by `at`.
pub fn word_before(text: Str, at: Size) -> Span? {
  for line in lines(text).filter(it => it.start < at).reversed() {
    if words_in(text, line).last_where(it => it.end <= at) is some(word) { return word }
  }

  none
}

fn words_in(text: Str, line: Span) -> List<Span> {
  words.spans(line.of_text(text)).map(it => it.shifted(line.start))
}

// Pasted text, with one kind of line ending and no space around it.
pub fn tidied(text: Str) -> Text { unicode.trim(text).replace("\r\n", "\n").replace("\r", "\n") }
