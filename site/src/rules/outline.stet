// The words of an article that have to be accounted for. They depend on its text alone, so they
// needn't be found again as the markup changes.
import unicode
import ./prose
import ./quote_marks
import ./span { Span }
import ./words { has_letter_or_digit }

// A word that has a letter or digit. `sentence` counts the sentences before the word's own, and
// `piece` the quoted pieces, if it's in one.
pub data ArticleWord { span: Span, sentence: Int, piece: Size?, is_risky: Bool }

// A quoted piece from its first word to its last, and from its opening mark to its closing one.
pub data MarkPair { words: Span, marks: Span }

pub type Outline {
  pub readonly text: Text,
  pub readonly words: List<ArticleWord>,
  // The words that have no letter or digit, such as $ and %.
  pub readonly signs: List<Span>,
  // In the order that they open.
  pub readonly mark_pairs: List<MarkPair>,
}
  claim are_words_among(words.spans(@text), @text, @words)

pub fn Outline.new(text: Str) -> Outline {
  claim result.text == text

  (sentences, quoted) = (prose.verdict_sentences(text), quote_marks.quoted_spans(text))
  var found = List<ArticleWord>(), signs = List<Span>()
  all = words.spans(text)
  for at, span in all {
    invariant are_words_among(all[..at], text, found)

    spelling = span.of_text(text)
    if has_letter_or_digit(spelling) {
      piece = quoted.find_where(it => it.overlaps(span))
      found.push(ArticleWord {
        span,
        sentence: sentences.partition_point(it => it.end <= span.start),
        piece,
        is_risky: spelling.char_list().any(c => unicode.is_digit(c)) or piece is not none,
      })
    } else {
      signs.push(span)
    }
  }

  mark_pairs =
    quote_marks.from_mark_to_mark(text, quoted).filter_map(marks => mark_pair_at(marks, found))
  Outline { text, words: found, signs, mark_pairs }
}

fn mark_pair_at(marks: Span, all: [ArticleWord]) -> MarkPair? {
  rest = all[all.partition_point(it => it.span.start < marks.start)..]
  inside = rest[..rest.partition_point(it => it.span.end <= marks.end)]
  MarkPair { words: (try inside.first()).span.joined((try inside.last()).span), marks }
}

// These are just the words that have a letter or digit, and each is risky or not as it should be.
pub spec fn are_words_among(all: [Span], text: Str, found: [ArticleWord]) -> Bool {
  (every span in all {
    if has_letter_or_digit(span.of_text(text)) {
      any word in found { word.span == span }
    }
  })
    and every word in found {
      all.has(word.span)
        and has_letter_or_digit(word.span.of_text(text))
        and word.is_risky == is_risky(text, word.span)
    }
}

pub spec fn is_risky(text: Str, word: Span) -> Bool {
  (any c in word.of_text(text).char_list() { unicode.is_digit(c) })
    or any piece in quote_marks.quoted_spans(text) { piece.overlaps(word) }
}
