// The query sheet, which tells the writer what each claim still needs.
import unicode
import ./comparison { Column }
import ./coverage { Stretch }
import ./outline { Outline }
import ./quotations { Quotation }
import ./span { Span }
import ./status
import ./story { Link, Story }
import ./verdict { Finding, QuoteResult, Verdict }
import ./wording

pub data Entry { key number: Int, verdict: Verdict, wording: Text, remarks: List<Text>, note: Text }

pub fn entries(story: Story) -> List<Entry> {
  // Each claim is there once, with its own verdict, and the more urgent come first.
  claim result.size == story.facts.size
  claim every finding in verdict.findings(story) {
    any entry in result {
      entry.number == finding.number and entry.verdict == finding.verdict
    }
  }

  claim every j in 0..result.size {
    every i in 0..j {
      verdict.urgency(result[i].verdict) >= verdict.urgency(result[j].verdict)
    }
  }

  // The writer is never told that a claim is cleared while a contradiction of it is unanswered.
  claim every entry in result {
    entry.verdict != :cleared
      or not story.facts[entry.number - 1].links.any(link => link.is_unanswered())
  }

  quoted = quotations.whole_quotations(story.text)
  verdict.by_urgency(verdict.findings(story)).map(finding => Entry {
    number: finding.number,
    verdict: finding.verdict,
    wording: finding.fact.span.of_text(story.text),
    remarks: remarks(story, finding, quoted),
    note: unicode.trim(finding.fact.note),
  })
}

fn remarks(story: Story, finding: Finding, quoted: [Quotation]) -> List<Text> {
  against = finding.fact.links.filter(link => link.stance == :contradicts)
  var found = against.map(link => on_contradiction(story, link))
  for quote in finding.quotes { found.push(on_quote(story, finding, quote)) }
  if finding.is_partial {
    underlined = quoted.filter(it => it.has_word_under(finding.fact.span))
    for it in underlined.filter(it => it.runs_past(finding.fact.span)) {
      found.push(wording.partly_compared(which: mention(it.wording, underlined.size)))
    }
  }

  found.push(on_support(story, finding))
  if finding.fact.earlier_wording is some(earlier) {
    found.push("This has to be checked again, since it used to read: {earlier}")
  }

  found
}

fn on_contradiction(story: Story, link: Link) -> Text {
  objection = "Against it, from {story.name_of(link.source)}: “{story.excerpt(link)}”"
  if link.is_unanswered() {
    "{objection} — can you answer this, or should the wording change?"
  } else {
    "{objection} — answered: {link.answer}"
  }
}

fn on_support(story: Story, finding: Finding) -> Text {
  support = wording.support(story, finding)
  if finding.origins.is_empty() { return "{support} Who knows this firsthand?" }
  if finding.origins.size >= finding.fact.origins_needed() { return support }
  "{support} That makes one confirmation. Is there a second, independent one?"
}

// Where a claim has several quotations, a remark has to say which it means.
fn mention(quoted: Str, among: Int) -> Text {
  if among > 1 { "quotation “{quoted}”" } else { "quotation" }
}

fn on_quote(story: Story, finding: Finding, quote: QuoteResult) -> Text {
  compared =
    comparison.nearest(story, finding.fact, quote.text) else return "Where was “{quote.text}” said?"
  name = story.name_of(compared.source)
  details = compared.columns.filter(it => it.kind != :same).map(it => on_words(it)).join("; ")
  which = mention(quote.text, finding.quotes.size)
  if not quote.passes {
    return "Compared with {name}, the {which} {details}. Can we print the exact words?"
  }

  if details.is_empty() { return "The {which} matches {name}, word for word." }
  "The {which} matches {name}. With an ellipsis, it {details}."
}

fn on_words(column: Column) -> Text {
  if column.quoted.is_empty() { return "leaves out “{column.said}”" }
  if column.said.is_empty() { return "adds “{column.quoted}”" }
  "has “{column.quoted}” for “{column.said}”"
}

pub fn summary(all: [Entry]) -> Text {
  if all.is_empty() { return "No claims have been underlined yet." }
  cleared = all.count(entry => entry.verdict == :cleared)
  "{all.size.with_noun("claim", "claims")} underlined: {all.size - cleared} still open, {cleared} cleared."
}

// What the sheet says after its claims.
pub data Section { key heading: Text, lines: List<Text> }

pub fn sections(text: Str, all: [Stretch]) -> List<Section> {
  [
    Section { heading: "Unchecked passages", lines: on_passages(text, all) },
    Section { heading: "Set aside with a reason", lines: on_reasons(text, all) },
  ].filter(it => not it.lines.is_empty())
}

fn on_passages(text: Str, all: [Stretch]) -> List<Text> {
  passages = coverage.unchecked_passages(all)
  var lines = passages.filter(it => it.is_risky).map(it => in_marks(it.span.of_text(text)))
  others = passages.size - lines.size
  if others > 0 {
    noun = if lines.is_empty() { "passage" } else { "more passage" }
    lines.push("{others.with_noun(noun, "{noun}s")}, with no digit or quoted word.")
  }

  lines
}

// Sentences that follow each other with one reason share a line.
fn on_reasons(text: Str, all: [Stretch]) -> List<Text> {
  var found = List<(Span, Text)>()
  for i, stretch in all {
    reason = stretch.reason() else continue
    var span = stretch.span
    if i > 0 and all[i - 1].state == stretch.state and found.pop() is some((begun, _)) {
      span = begun.joined(span)
    }

    found.push((span, reason))
  }

  found.map(((span, reason)) => "{in_marks(span.of_text(text))} — {reason}")
}

// A passage that has a mark of its own at either end doesn't get a second.
fn in_marks(passage: Str) -> Text {
  if passage.starts_with("“") or passage.ends_with("”") { passage } else { "“{passage}”" }
}

// The sheet as plain text, for an e-mail.
pub fn as_text(story: Story) -> Text {
  all = entries(story)
  var text = "Query sheet: {story.title}\n{status.of_story(story).label()}\n{summary(all)}\n"
  for entry in all {
    text.add("\nClaim {entry.number}: {entry.verdict.label}\n{entry.wording}\n")
    for remark in entry.remarks { text.add("- {remark}\n") }
    if not entry.note.is_empty() { text.add("- Checker’s note: {entry.note}\n") }
  }

  for section in sections(
    story.text,
    coverage.stretches(coverage.annotations_of(story), Outline(story.text)),
  ) {
    text.add("\n{section.heading}\n")
    for line in section.lines { text.add("- {line}\n") }
  }

  text
}
