// Splits a text into the words that get compared.
import unicode
import ./span { Span, are_in_order }

// Two words are the same if their keys are. A key ignores capitals, the style of an apostrophe or a
// minus, marks that don't show, and the brackets in [T]he.
pub data Word { span: Span, key: Text }

pub data Character { value: Char, span: Span, before: Char, after: Char }

// Each character with its place and its neighbors. A space stands in past either end.
pub fn characters(text: Str) -> List<Character> {
  claim result.map(it => it.value) == text.chars.remaining()
  claim lie_end_to_end(result, text.size)
  claim every it in result { it.span.end - it.span.start == it.value.utf8_size() }
  claim every i, it in result {
    it.before == (if i == 0 { ' ' } else { result[i - 1].value })
      and it.after == (if i == result.size - 1 { ' ' } else { result[i + 1].value })
  }

  var found = List<Character>(), before: Char = ' ', start = 0
  for value in text.chars {
    invariant found.map(it => it.value) + _rest.chars.remaining() == text.chars.remaining()
    invariant start + _rest.size == text.size and lie_end_to_end(found, start)

    end = start + value.utf8_size()
    if not found.is_empty() { found[found.size - 1].after = value }
    found.push(Character { value, span: Span { start, end }, before, after: ' ' })
    (before, start) = (value, end)
  }

  found
}

// The characters fill `size` bytes, in order and with no gaps.
pub spec fn lie_end_to_end(all: [Character], size: Int) -> Bool {
  size == (if all.size == 0 { 0 } else { all[all.size - 1].span.end })
    and (every i, it in all {
      it.span.start == (if i == 0 { 0 } else { all[i - 1].span.end })
    })
    and (every it in all { it.span.start < it.span.end <= size })
    and (every j in 0..all.size {
      every i in 0..j { all[i].span.end <= all[j].span.start }
    })
}

pub fn split(text: Str) -> List<Word> {
  spans(text).map(span => Word { span, key: key_of(span.of_text(text)) })
}

pub fn keys(text: Str) -> List<Text> {
  claim result.size == spans(text).size
  claim every i, span in spans(text) { result[i] == key_of(span.of_text(text)) }

  split(text).map(word => word.key)
}

pub fn spans(text: Str) -> List<Span> {
  claim are_in_order(result)
  claim every word in result { word.start < word.end <= text.size }

  claim leaves_nothing_out(result, characters(text))
  claim every word in result { is_one_whole_word(word, characters(text)) }

  all = characters(text)
  var found = List<Span>(), is_in_word = false
  for at, character in all {
    invariant is_in_word == (at > 0 and runs_together(all[at - 1]))
    invariant if is_in_word {
      found.size > 0 and found[found.size - 1].end == all[at - 1].span.end
    }

    invariant every word in found { at > 0 and word.start < word.end <= all[at - 1].span.end }

    // Each letter that's been passed is already in a word.
    invariant leaves_nothing_out(found, all[..at])
    invariant every word in found { is_one_whole_word(word, all) }

    if stands_alone(character) {
      found.push(character.span)
      is_in_word = false
    } else if not belongs_in_word(character) {
      is_in_word = false
    } else if is_in_word {
      found[found.size - 1] = found[found.size - 1].joined(character.span)
    } else {
      found.push(character.span)
      is_in_word = true
    }
  }

  found
}

// Every letter, digit and sign is in a word.
pub spec fn leaves_nothing_out(found: [Span], all: [Character]) -> Bool {
  every it in all {
    if unicode.is_word_char(it.value) or stands_alone(it) or belongs_in_word(it) {
      any word in found { word.covers(it.span) }
    }
  }
}

// The word holds no space or loose punctuation, and begins just where a character doesn't run on
// from the one before it. So "unsafe" never gives "safe", and "a part" never gives "apart".
pub spec fn is_one_whole_word(word: Span, all: [Character]) -> Bool {
  every i, it in all {
    if word.overlaps(it.span) {
      word.covers(it.span)
        and (stands_alone(it) or belongs_in_word(it))
        and (word.start < it.span.start)
          == (i > 0 and runs_together(all[i - 1]) and runs_together(it))
    }
  }
}

pub spec fn runs_together(character: Character) -> Bool {
  belongs_in_word(character) and not stands_alone(character)
}

// In any script, so that takes in 否 and 〇. Unicode has a few letters that don't show.
pub fn has_letter_or_digit(text: Str) -> Bool {
  text.char_list().any(
    c => (unicode.is_letter(c) or unicode.is_digit(c) or unicode.category(c) == :letter_number)
      and not unicode.is_default_ignorable(c)
  )
}

// A sign such as $ or % changes what a figure means, so it's a word of its own. So is each
// wide character, since Chinese and Japanese put no spaces between words.
fn stands_alone(character: Character) -> Bool {
  claim if unicode.is_word_char(character.value) {
    result == (unicode.char_width(character.value) == 2)
  }

  c = character.value
  if unicode.is_word_char(c) { return unicode.char_width(c) == 2 }
  if is_minus(character) { return false }
  plain(c) is '%' | '‰' | '&' | '°'
    or unicode.category(c) is :currency_symbol | :math_symbol | :other_number
}

// Punctuation is part of a word where dropping it would make another, as in we'll, 4.5, .5 or -3.
fn belongs_in_word(character: Character) -> Bool {
  claim if unicode.is_word_char(character.value) { result }
  claim if character.value is ' ' | '\n' { not result }

  (before, after) = (character.before, character.after)
  if unicode.is_word_char(character.value) { return true }
  match plain(character.value) {
    '\'' | '[' | ']' => joins_up(before) and joins_up(after)
    '\u{ad}' => [before, after].all(c => joins_up(c) or plain(c) == '\u{ad}')
    ',' | ':' | '/' => before.is_digit() and after.is_digit()
    '.' => after.is_digit() and not unicode.is_letter(before) and before != '.'
    else => is_minus(character)
  }
}

// A magazine may set a minus as an en dash.
fn is_minus(character: Character) -> Bool {
  plain(character.value) == '-' and is_minus_between(character.before, character.after)
}

// Whether a hyphen with these neighbors is a minus. The ones in 3-4 and so--4 are only dashes.
pub fn is_minus_between(before: Char, after: Char) -> Bool {
  (after.is_digit() or after == '.' or unicode.category(after) == :currency_symbol)
    and not joins_up(before)
    and before != '-'
}

// Whether it's a letter or a digit that makes one word with its neighbors.
fn joins_up(c: Char) -> Bool { unicode.is_word_char(c) and unicode.char_width(c) != 2 }

// What a look-alike stands for. A soft hyphen and a word joiner are alike in that neither shows.
fn plain(c: Char) -> Char {
  match c {
    '’' | '‘' | '`' | '\u{b4}' | '\u{2bc}' | '\u{2032}' => '\''
    '–' | '\u{2010}' | '\u{2011}' | '\u{2012}' | '\u{2212}' | '\u{ff0d}' => '-'
    '\u{ff05}' => '%'
    '\u{2060}' => '\u{ad}'
    else => c
  }
}

fn key_of(word: Str) -> Text {
  // Most words are plain ASCII letters, which are much quicker to fold.
  if word.bytes.all(byte => byte is 'a'..='z' | 'A'..='Z') { return word.lower_ascii() }
  letters = word.char_list().map(c => plain(c)).filter(c => c is not '[' | ']' | '\u{ad}')
  unicode.name_key(Text.from_chars(letters))
}
