// Works out which paragraph or sentence of a new draft is which of the old one's. A diff can't,
// since it takes a move for a cut, and one copy of a sentence for another.
import ./prose
import ./span { Span }

// A stretch of each draft, which read the same apart from their line breaks. If they're verbatim,
// those are the same too. If the pair isn't certain, it's a guess among copies.
pub data Pair { before: Span, after: Span, is_verbatim: Bool, is_certain: Bool }

// The largest parts come first. Some articles end a paragraph with a blank line, and some don't.
type Part = block | line | sentence

table parts_of(part: Part, text: Str) -> List<Span> {
  :block    | _ => prose.blocks(text)
  :line     | _ => prose.lines(text)
  :sentence | _ => prose.verdict_sentences(text)
}

// `index` counts the copies before it. `follows` and `precedes` are the nearest sentences that come
// just once in its draft.
data Copy { index: Size, span: Span, text: Str, follows: Str?, precedes: Str? }

// A paragraph's pair comes before those of its sentences.
pub fn pairs(before: Str, after: Str) -> List<Pair> {
  (old_landmarks, new_landmarks) = (landmarks(before), landmarks(after))
  var found = List<Pair>()
  for part in Part.all {
    taken = found.filter(it => it.is_verbatim)
    settled = taken.filter(it => it.is_certain)
    earlier = copies_ignoring_line_breaks(before, part, old_landmarks, settled.map(it => it.before))
    later = copies_ignoring_line_breaks(after, part, new_landmarks, settled.map(it => it.after))
    for wording, originals in earlier {
      if later.get(wording) is some(copies) { found.append(paired(originals, copies, taken)) }
    }
  }

  found
}

// Whether the span is in a part of the old draft that the new one has, character for character.
pub fn Pair.holds(self, span: Span) -> Bool { @is_verbatim and @before.covers(span) }

// Where a span that it holds is in the new draft.
pub fn Pair.carry(self, span: Span) -> Span { span.shifted(@after.start - @before.start) }

// Whether the text shows that `now` is in the very copy that `was` was in. Rewrapping can make one
// paragraph's line look like another's, so each certain pair that has all of `was` has to agree.
pub fn is_settled(all: [Pair], was: Span, now: Span) -> Bool {
  certain = all.filter(it => it.is_certain and it.before.overlaps(was))
  certain.any(it => it.after.overlaps(now))
    and certain.all(it => it.after.covers(now) or not it.before.covers(was))
}

// Gives each original a copy, leaving out those within a larger part that's `taken` already.
fn paired(originals: [Copy], copies: [Copy], taken: [Pair]) -> List<Pair> {
  is_clear = originals.size == copies.size
    and (copies.size == 1 or originals.all(was => stays(was, copies[was.index])))
  left = originals.filter(was => not taken.any(it => it.before.covers(was.span)))
  var free = copies.filter(now => not taken.any(it => it.after.covers(now.span)))

  // A copy that's gone may only have been edited, and the diff is better at following that.
  if free.size < left.size { return [] }

  // The closest matches choose first, so that a guess doesn't take one of theirs.
  var found = List<Pair>()
  for was in left.sorted_by(it => free.map(now => unlikeness(it, now)).min() else 0) {
    now = free.min_by(it => unlikeness(was, it)) else panic("there's one for each")
    free.retain(it => it.index != now.index)
    found.push(Pair {
      before: was.span,
      after: now.span,
      is_verbatim: was.text == now.text,
      is_certain: is_clear and was.index == now.index,
    })
  }

  found
}

// Whether it's between the same sentences. Text that's added at an end of the article doesn't
// count.
fn stays(was: Copy, now: Copy) -> Bool {
  (was.follows is none or was.follows == now.follows)
    and (was.precedes is none or was.precedes == now.precedes)
}

// The sentence before counts for more than the one after, since it more often says who's meant.
fn unlikeness(was: Copy, now: Copy) -> Int {
  (if was.text == now.text { 0 } else { 4 })
    + (if was.follows == now.follows { 0 } else { 2 })
    + (if was.precedes == now.precedes { 0 } else { 1 })
}

data Landmark { span: Span, wording: Text }

// The sentences that come just once, in order.
fn landmarks(text: Str) -> List<Landmark> {
  copies_ignoring_line_breaks(text, :sentence, [], [])
    .filter((_, copies) => copies.size == 1)
    .map((wording, copies) => Landmark { span: copies[0].span, wording })
}

// The parts that aren't within a settled one, by how they read. Only line breaks are ignored, since
// any other change of a sentence's spacing rewords its claims. aside_carrying.stet ignores all
// spacing, since it only needs the same words.
fn copies_ignoring_line_breaks(
  text: Str,
  part: Part,
  unique: [Landmark],
  settled: [Span],
) -> Map<Text, List<Copy>> {
  var found = Map<Text, List<Copy>>()
  for span in parts_of(part, text) {
    if settled.any(it => it.covers(span)) { continue }
    edit copies = found.get_or_insert(prose.on_one_line(span.of_text(text)), [])
    copies.push(Copy {
      index: copies.size,
      span,
      text: span.of_text(text),
      follows: unique[..unique.partition_point(it => it.span.end <= span.start)].last()?.wording,
      precedes: unique.get(unique.partition_point(it => it.span.start < span.end))?.wording,
    })
  }

  found
}
