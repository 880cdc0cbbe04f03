// Finds what an article has between quotation marks.
import ./apostrophes
import ./mark_guesses { Style, is_closing_mark, surely_opens }
import ./prose
import ./punctuation { is_quotation_mark, may_resume_speech }
import ./span { Span }
import ./words { Character }

// What's between each pair of marks. A quotation inside another is just part of the outer one.
pub fn quoted_spans(text: Str) -> List<Span> {
  claim every block in joined_blocks(text) {
    misses_no_opening(result, block.of_text(text), block.start)
  }

  claim every span in result {
    any block in joined_blocks(text) {
      may_end_at(
        words.characters(block.of_text(text)),
        block.end - block.start,
        span.end - block.start,
      )
    }
  }

  all = joined_blocks(text)
  var found = List<Span>()
  for at, block in all {
    invariant every done in all[..at] { misses_no_opening(found, done.of_text(text), done.start) }

    found.append(in_block(block.of_text(text)).map(span => span.shifted(block.start)))
  }

  found
}

// What follows each opening mark of a block is quoted. The block begins at `from` in the article.
pub spec fn misses_no_opening(quoted: [Span], block: Str, from: Int) -> Bool {
  all = words.characters(block)
  every i, mark in all {
    if surely_opens(mark, all[..i]) {
      any span in quoted { span.start <= from + mark.span.end <= span.end }
    }
  }
}

// A quotation stops only at a closing mark, before a line that opens another, or with its block.
pub spec fn may_end_at(block: [Character], size: Int, end: Int) -> Bool {
  end == size or any it in block {
    it.span.start == end
      and (is_closing_mark(it)
        or (it.value == '\n' and it.after is '“' | '"' | '‘' | '\'' | '„' | '«'))
  }
}

// Those of the quoted pieces that have a mark at each end, with their marks. So are any just inside
// them, and all are in the order that they open.
pub fn from_mark_to_mark(text: Str, quoted: [Span]) -> List<Span> {
  inner = quoted.flat_map(piece => {
    part = piece.of_text(text)
    marked_pairs(part, quoted_spans(part)).map(it => it.shifted(piece.start))
  })

  (marked_pairs(text, quoted) + inner).sorted_by(it => it.start)
}

fn marked_pairs(text: Str, quoted: [Span]) -> List<Span> {
  var found = List<Span>()
  for i, piece in quoted {
    var before = text[..piece.start], after = text[piece.end..]
    (opening, closing) = (before.next_back() else ' ', after.next_char() else ' ')
    start = piece.start - opening.utf8_size()

    // A piece that has lost its opening mark begins at the closing mark of the one before.
    if is_quotation_mark(opening)
        and is_quotation_mark(closing)
        and (i == 0 or quoted[i - 1].end != start) {
      found.push(Span { start, end: piece.end + closing.utf8_size() })
    }
  }

  found
}

// A page break can put a blank line in mid-quotation, so the blocks that one runs over are joined.
fn joined_blocks(text: Str) -> List<Span> {
  claim every block in prose.blocks(text) {
    any joined in result { joined.covers(block) }
  }

  characters = words.characters(text)
  var found = List<Span>(), quoted_until: Size = 0
  for block in prose.blocks(text) {
    if found.last() is some(begun) and block.start < quoted_until {
      found[found.size - 1] = begun.joined(block)
    } else {
      found.push(block)
    }

    if quoted_until < block.end {
      rest = Span { ..block, start: max(block.start, quoted_until) }
      if late_closing_mark(text, characters, rest) is some(mark) { quoted_until = mark.span.end }
    }
  }

  found
}

// The mark in a later block that closes this one's last quotation, before another like it opens.
fn late_closing_mark(text: Str, characters: [Character], block: Span) -> Character? {
  last = (try in_block(block.of_text(text)).last()).shifted(block.start)
  opened_at = characters.partition_point(it => it.span.end < last.start)
  opening = characters[opened_at]
  style: Style = if opening.value is '\'' | '‘' {
    :single
  } else {
    try mark_guesses.style_by_looks(opening)
  }

  later = characters.partition_point(it => it.span.start < block.end)
  reach = characters[later..].find_where(it => mark_guesses.opens_another(text, it, opening, style))
    else (characters.size - later)
  closed_at = try mark_guesses.closing_mark(text, characters[..later + reach], opened_at, style)

  // The mark in workers’ is too weak a sign, unless the quotation was plainly left open.
  is_left_open =
    last.end == block.end and not (style == :single and apostrophes.may_begin_word(text, opening))
  mark = characters[closed_at]
  if closed_at >= later and (is_left_open or not apostrophes.may_end_word(text, mark)) {
    mark
  } else {
    none
  }
}

fn in_block(text: Str) -> List<Span> {
  claim misses_no_opening(result, text, 0)
  claim every span in result { may_end_at(words.characters(text), text.size, span.end) }

  characters = words.characters(text)
  var found = List<Span>(), resume_at = 0
  for at, mark in characters {
    invariant every span in found { may_end_at(characters, text.size, span.end) }
    invariant every i in 0..max(at, resume_at) {
      if surely_opens(characters[i], characters[..i]) {
        any span in found { span.start <= characters[i].span.end <= span.end }
      }
    }

    if at < resume_at { continue }
    if mark_guesses.is_stray_closing_mark(mark) {
      add_or_continue(edit found, Span {
        start: characters[resume_at].span.start,
        end: mark.span.start,
      })

      resume_at = at + 1
    } else if opened_by(text, characters, at, found.last()) is some((span, next)) {
      found.push(span)
      resume_at = next
    }
  }

  found
}

// The quotation that the character at `at` opens, and the first character that comes after it.
fn opened_by(text: Str, characters: [Character], at: Size, previous: Span?) -> (Span, Size)? {
  proved require at < characters.size and words.lie_end_to_end(characters, text.size)
  claim if surely_opens(characters[at], []) { result is not none }
  claim if result is some((span, next)) {
    at < next <= characters.size
      and may_end_at(characters, text.size, span.end)
      and every i in at..next {
        if surely_opens(characters[i], characters[..i]) {
          span.start <= characters[i].span.end <= span.end
        }
      }
  }

  mark = characters[at]
  style = try mark_guesses.style_at(text, characters, at, previous)

  // The mark in U.S.'s starts no word.
  if style == :single and mark.before == '.' and apostrophes.begins_elision(text, mark) {
    return none
  }

  if mark_guesses.closing_mark(text, characters, at, style) is some(closed_at) {
    return (Span { start: mark.span.end, end: characters[closed_at].span.start }, closed_at + 1)
  }

  // With nothing to close it, a mark in mid-line that could be an apostrophe is taken for one.
  starts_line = at == 0 or mark.before == '\n'
  if style == :single and not starts_line and apostrophes.may_begin_word(text, mark) { return none }

  // A speech of several paragraphs is only closed in its last one.
  length = characters[at..].find_where(it => precedes_quoted_line(it)) else (characters.size - at)
  (Span { start: mark.span.end, end: characters[at + length - 1].span.end }, at + length)
}

fn add_or_continue(edit found: List<Span>, span: Span) {
  claim every was in old found {
    any it in found { it.covers(was) }
  }

  claim every it in found { it.end == span.end or (old found).has(it) }

  if found.last() is some(open) and open.end == span.start {
    found[found.size - 1] = open.joined(span)
  } else {
    found.push(span)
  }
}

fn precedes_quoted_line(character: Character) -> Bool {
  character.value == '\n' and may_resume_speech(character.after)
}
