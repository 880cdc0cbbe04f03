// Judges each claim. Whatever the page shows about a claim's standing comes from its Finding.
import unicode
import ./origins { SourceId, traces_to }
import ./quotation
import ./quote_marks
import ./story { Fact, FactId, Link, Story }

// These are in the order of the query sheet.
pub table Verdict | label: Str {
  contradicted    | "Contradicted"
  unconfirmed     | "Unconfirmed"
  thin            | "Thinly supported"
  misquoted       | "Quotation differs"
  reworded        | "Reworded"
  cleared         | "Cleared"
}

pub data Quote { text: Text, passes: Bool }

pub type Finding {
  pub readonly fact: Fact,
  // Its place in the article, counting from one.
  pub readonly number: Int,
  pub readonly origins: List<SourceId>,
  pub readonly quotes: List<Quote>,
  pub readonly verdict: Verdict,
}
  // A claim with an unanswered contradiction is never cleared.
  claim if @verdict == :cleared {
    every link in @fact.links {
      link.stance == :supports or unicode.trim(link.answer).size > 0
    }
  }

pub fn findings(story: Story) -> List<Finding> {
  claim result.size == story.facts.size
  claim every i, finding in result {
    identical(finding.fact, story.facts[i]) and finding.number == i + 1
  }

  quoted = quote_marks.quoted_spans(story.text)
  var found = List<Finding>()
  for i, fact in story.facts {
    found.push(judge(story, fact, i + 1, quote_marks.quotations(story.text, quoted, fact.span)))
  }

  found
}

fn judge(story: Story, fact: Fact, number: Int, quotations: [Text]) -> Finding {
  spec chains = story.repeats(fact.provenances)

  // The confirmations are the origins of the supporting excerpts, with none counted twice.
  claim every end: SourceId {
    result.origins.has(end) == any link in fact.links {
      link.stance == :supports and traces_to(chains, link.source, end)
    }
  }

  claim every j in 0..result.origins.size {
    every i in 0..j { result.origins[i] != result.origins[j] }
  }

  // Every quotation is checked, and passes just when a supporting excerpt bears it out.
  claim result.quotes.size == quotations.size
  claim every i, quote in result.quotes {
    quote.text == quotations[i]
      and quote.passes == any link in fact.links {
        link.stance == :supports and quotation.is_borne_out(quote.text, story.excerpt(link))
      }
  }

  claim (result.verdict == :contradicted) == fact.links.any(link => link.is_unanswered())
  claim (result.verdict == :cleared)
    == (not fact.links.any(link => link.is_unanswered())
      and (result.origins.size >= 2 or (result.origins.size == 1 and fact.is_one_origin_enough))
      and result.quotes.all(quote => quote.passes)
      and fact.earlier_wording is none)

  claim (result.verdict is :unconfirmed | :thin)
    == (result.verdict != :contradicted
      and result.origins.size < (if fact.is_one_origin_enough { 1 } else { 2 }))

  ends = origins.independent(story.repeats(fact.provenances), fact.supporters())
  quotes = quotations.map(text => Quote {
    text,
    passes: fact.links.any(link => bears_out(story, link, text)),
  })

  verdict = verdict_for(
    fact.links.any(link => link.is_unanswered()),
    ends.size,
    ends.size >= fact.origins_needed(),
    quotes.all(quote => quote.passes),
    fact.earlier_wording is not none,
  )
  Finding { fact, number, origins: ends, quotes, verdict }
}

pub fn bears_out(story: Story, link: Link, quoted: Str) -> Bool {
  link.stance == :supports and quotation.passes(quoted, story.excerpt(link))
}

table verdict_for(
  is_contradicted: Bool,
  origin_count: Size,
  has_enough: Bool,
  quotes_pass: Bool,
  is_reworded: Bool,
) -> Verdict {
  true | _ | _     | _     | _    => :contradicted
  _    | 0 | _     | _     | _    => :unconfirmed
  _    | _ | false | _     | _    => :thin
  _    | _ | _     | false | _    => :misquoted
  _    | _ | _     | _     | true => :reworded
  _    | _ | _     | _     | _    => :cleared
}

// The worst come first, and those that are equally bad keep the article's order.
pub fn by_urgency(all: [Finding]) -> List<Finding> {
  claim is_permutation(result, all)
  claim every j in 0..result.size {
    every i in 0..j { urgency(result[i].verdict) >= urgency(result[j].verdict) }
  }

  all.sorted_by(finding => Int(finding.verdict))
}

pub spec fn urgency(verdict: Verdict) -> Int {
  match verdict {
    :contradicted => 3
    :unconfirmed | :thin => 2
    :misquoted | :reworded => 1
    :cleared => 0
  }
}
