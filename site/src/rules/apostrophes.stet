// Says when what looks like a quotation mark may belong to a word, as an apostrophe or for inches.
import unicode
import ./words { Character }

// What follows the apostrophe in 'em or U.S.'s.
const elided_words: List<Text> = [
  "bout", "cause", "cos", "d", "em", "ll", "n", "re", "round", "s", "til", "till", "tis", "twas",
  "ve",
]

// These end in an apostrophe, as plurals do in the possessive.
const clipped_words: List<Text> = ["bros.", "lil", "mo", "o", "ol", "po", "th", "u.s.", "wi", "yo"]

// As in 'em or '09.
pub fn may_begin_word(text: Str, mark: Character) -> Bool {
  mark.after.is_digit() or begins_elision(text, mark)
}

// As in workers’, goin’, ol’ or 12".
pub fn may_end_word(text: Str, mark: Character) -> Bool {
  follows_figure(mark) or mark.before.lower_ascii() is 's' | 'n' or ends_clipped_word(text, mark)
}

// The marks in 'em and ‘90s look as if they opened a quotation.
pub fn begins_elision(text: Str, mark: Character) -> Bool {
  (word, _) = unicode.split_prefix_where(text[mark.span.end..], c => unicode.is_word_char(c))
  elided_words.has(word.lower_ascii()) or (mark.after.is_digit() and word.ends_with("0s"))
}

// As in '09 or '90s, but not '400.
pub fn begins_year(text: Str, mark: Character) -> Bool {
  (rest, _) = unicode.split_prefix_where(text[mark.span.end..], c => not c.is_space())
  word = words.keys(rest).first() else return false
  digits = word.strip_suffix("'s") else word.strip_suffix("s") else word
  digits.size == 2 and digits.parse_digits(10) is not none
}

pub fn follows_figure(mark: Character) -> Bool {
  mark.before.is_digit() or unicode.category(mark.before) == :other_number
}

fn ends_clipped_word(text: Str, mark: Character) -> Bool {
  (_, word) =
    unicode.split_suffix_where(text[..mark.span.start], c => unicode.is_word_char(c) or c == '.')
  clipped_words.has(word.lower_ascii())
}
