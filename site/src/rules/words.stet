// Splits a text into the words that get compared.
import unicode
import ./span { Span }

// Two words are the same if their keys are. A key ignores capitals, the style of an apostrophe,
// and the brackets in [T]he.
pub data Word { span: Span, key: Text }

pub data Character { value: Char, span: Span, before: Char, after: Char }

// Each character with its place and its neighbors. A space stands in past either end.
pub fn characters(text: Str) -> List<Character> {
  var found = List<Character>(), before: Char = ' '
  for (start, value) in unicode.char_indices(text) {
    end = start + text[start..].first_chars(1).size
    if not found.is_empty() { found[found.size - 1].after = value }
    found.push(Character { value, span: Span { start, end }, before, after: ' ' })
    before = value
  }

  found
}

pub fn split(text: Str) -> List<Word> {
  spans(text).map(span => Word { span, key: key_of(span.of_text(text)) })
}

pub fn keys(text: Str) -> List<Text> { split(text).map(word => word.key) }

pub fn spans(text: Str) -> List<Span> {
  var found = List<Span>(), is_in_word = false
  for character in characters(text) {
    if stands_alone(character.value) {
      found.push(character.span)
      is_in_word = false
    } else if not belongs_in_word(character) {
      is_in_word = false
    } else if is_in_word {
      found[found.size - 1] = found[found.size - 1].joined(character.span)
    } else {
      found.push(character.span)
      is_in_word = true
    }
  }

  found
}

// A sign such as $ or % changes what a figure means, so it's a word of its own. So is each
// character of Chinese or Japanese, which put no spaces between words.
fn stands_alone(c: Char) -> Bool {
  if unicode.is_word_char(c) { return unicode.char_width(c) == 2 }
  c is '%' | '&' | '°' or unicode.category(c) is :currency_symbol | :math_symbol | :other_number
}

// Punctuation is part of a word where dropping it would make another, as in we'll, 4.5, .5 or -3.
fn belongs_in_word(character: Character) -> Bool {
  (before, after) = (character.before, character.after)
  match character.value {
    '\'' | '’' | '[' | ']' => unicode.is_word_char(before) and unicode.is_word_char(after)
    ',' | ':' | '/' => before.is_digit() and after.is_digit()
    '.' => after.is_digit() and not unicode.is_letter(before) and before != '.'
    '-' => after.is_digit() and not unicode.is_word_char(before) and before != '-'
    else => unicode.is_word_char(character.value)
  }
}

fn key_of(word: Str) -> Text {
  letters = word.replace("[", "").replace("]", "")

  // Most words are plain ASCII, which is much quicker to fold.
  if letters.bytes.all(byte => byte < 128) { return letters.lower_ascii() }
  unicode.name_key(letters).replace("’", "'")
}
