// Finds passages that may bear on a claim. They're only suggestions, and decide nothing.
import ./origins { SourceId }
import ./prose
import ./span { Span }
import ./story { Link, Source }
import ./words

const common_words = Set.of(words.keys("""
  a about after all an and are as at be been but by can for from had has have he her his i if in is
  it its me much my not of on or our said says she so than that the their them then there they this
  since to told was we were what when which who will with would you
  """))

pub data Passage { source: SourceId, span: Span, text: Text, keys: List<Text> }

// Every sentence of every source.
pub fn passages(sources: [Source]) -> List<Passage> {
  sources.flat_map(source => prose.sentences(source.text).map(span => {
    text = span.of_text(source.text)
    Passage { source: source.id, span, text, keys: words.keys(text) }
  }))
}

// The passages that have each of the typed words, or a longer word that begins with it.
pub fn search(all: [Passage], typed: Str) -> List<Passage> {
  wanted = words.keys(typed)
  all.filter(passage => wanted.all(start => passage.keys.any(key => key.starts_with(start))))
}

// The passages that aren't linked yet and share words with a claim, the likeliest first. A word
// counts for more if few passages have it.
pub fn likely(all: [Passage], wording: Str, links: [Link]) -> List<Passage> {
  var weights = Map<Text, Int>()
  for key in words.keys(wording).filter(it => not common_words.has(it)) {
    weights[key] = 10_000 / (10 + all.count(passage => passage.keys.has(key)))
  }

  least_shared = weights.size.clamp(1, 2)
  found = all.filter(
    passage => weights.count((key, _) => passage.keys.has(key)) >= least_shared
      and not is_linked(passage, links)
  )
  found.sorted_by(
    passage => -weights.map((key, weight) => if passage.keys.has(key) { weight } else { 0 }).sum()
  )
}

fn is_linked(passage: Passage, links: [Link]) -> Bool {
  links.any(link => link.source == passage.source and link.span.overlaps(passage.span))
}
