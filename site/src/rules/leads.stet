// Searches the sources, and suggests passages that may bear on a claim. These decide nothing.
import ./origins { SourceId }
import ./prose
import ./span { Span }
import ./story { Link, Source }
import ./words

const common_words = Set.of(words.keys("""
  a about after all an and are as at be been but by can for from had has have he her his i if in is
  it its me much my not of on or our said says she so than that the their them then there they this
  since to told was we were what when which who will with would you
  """))

// A sentence with more lines than this is taken for a table.
const most_lines = 15

// A passage of a source that can be offered. If it's a row of a table, `has_next_row` says that the
// next lead is the row below.
pub data Lead { source: SourceId, span: Span, text: Text, keys: List<Text>, has_next_row: Bool }

// Every sentence of every source, and each row of its tables.
pub fn in_sources(sources: [Source]) -> List<Lead> {
  var found = List<Lead>()
  for source in sources {
    for sentence in prose.verdict_sentences(source.text) {
      lines = prose.lines(sentence.of_text(source.text)).map(it => it.shifted(sentence.start))
      parts: List<Span> = if lines.size > most_lines { lines } else { [sentence] }
      for i, span in parts {
        text = span.of_text(source.text)
        found.push(Lead {
          source: source.id,
          span,
          text,
          keys: keys_to_find(text),
          has_next_row: i < parts.size - 1,
        })
      }
    }
  }

  found
}

// A date or a time is one word, but it's also found by its later parts, as 3/4/2009 is by 2009. A
// figure with a single point is only a number.
fn keys_to_find(text: Str) -> List<Text> {
  var keys = words.keys(text)
  for key in keys.filter(it => it.has('/') or it.has(':') or it.count(".") > 1) {
    for at, byte in key.bytes {
      if byte is '/' | ':' | '.' { keys.push(key[at + 1..]) }
    }
  }

  keys
}

// The passages that have each of the typed words, or a longer word that begins with it. A table may
// really be prose with no stops, so two rows that only have them together are offered together.
pub fn search(all: [Lead], typed: Str) -> List<Lead> {
  wanted = words.keys(typed)
  var found = List<Lead>()
  for i, lead in all {
    missing = wanted.filter(start => not lead.has(start))
    if missing.is_empty() {
      found.push(lead)
    } else if lead.has_next_row
        and missing.all(start => all[i + 1].has(start))
        and not wanted.all(start => all[i + 1].has(start)) {
      found.push(lead.joined(all[i + 1]))
    }
  }

  found
}

fn Lead.has(self, start: Str) -> Bool { @keys.any(key => key.starts_with(start)) }

fn Lead.joined(self, next: Lead) -> Lead {
  Lead {
    ..next,
    span: @span.joined(next.span),
    text: "{@text}\n{next.text}",
    keys: @keys + next.keys,
  }
}

// The passages that aren't linked yet and share words with a claim, the likeliest first. A word
// counts for more if few passages have it.
pub fn likely(all: [Lead], wording: Str, links: [Link]) -> List<Lead> {
  var weights = Map<Text, Int>()
  for key in words.keys(wording).filter(it => not common_words.has(it)) {
    weights[key] = 10_000 / (10 + all.count(lead => lead.keys.has(key)))
  }

  least_shared = weights.size.clamp(1, 2)
  found = all.filter(
    lead => weights.count((key, _) => lead.keys.has(key)) >= least_shared
      and not is_linked(lead, links)
  )
  found.sorted_by(
    lead => -weights.map((key, weight) => if lead.keys.has(key) { weight } else { 0 }).sum()
  )
}

fn is_linked(lead: Lead, links: [Link]) -> Bool {
  links.any(link => link.source == lead.source and link.span.overlaps(lead.span))
}
