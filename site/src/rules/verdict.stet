// Judges each claim. Whatever the page shows about a claim's standing comes from its Finding.
import unicode
import ./matching { Phrase, Phrasebook }
import ./origins { SourceId, traces_to }
import ./quotations { Quotation }
import ./story { Fact, Link, Story }

// These are in the order of the query sheet.
pub table Verdict | label: Str {
  contradicted    | "Contradicted"
  unconfirmed     | "Unconfirmed"
  thin            | "Thinly supported"
  misquoted       | "Quotation differs"
  reworded        | "Reworded"
  cleared         | "Cleared"
}

// Words that were compared as a quotation, and whether an excerpt bears them out.
pub data QuoteResult { text: Text, passes: Bool }

pub type Finding {
  pub readonly fact: Fact,
  // Its place in the article, counting from one.
  pub readonly number: Int,
  pub readonly origins: List<SourceId>,
  pub readonly quotes: List<QuoteResult>,
  // Whether the checker's choice left some of a quotation's words out of the comparison.
  pub readonly is_partial: Bool,
  pub readonly verdict: Verdict,
}
  // A claim is never cleared while a contradiction has no letter or digit for an answer.
  claim if @verdict == :cleared {
    every link in @fact.links {
      link.stance == :supports or any c in link.answer.char_list() {
        (unicode.is_letter(c) or unicode.is_digit(c) or unicode.category(c) == :letter_number)
          and not unicode.is_default_ignorable(c)
      }
    }
  }
  claim (@verdict == :contradicted) == @fact.links.any(link => link.is_unanswered())
  claim (@verdict is :unconfirmed | :thin)
    == (@verdict != :contradicted
      and @origins.size < (if @fact.is_one_origin_enough { 1 } else { 2 }))
  claim (@verdict == :cleared)
    == (not @fact.links.any(link => link.is_unanswered())
      and (@origins.size >= 2 or (@origins.size == 1 and @fact.is_one_origin_enough))
      and @quotes.all(quote => quote.passes)
      and @fact.earlier_wording is none)

pub fn findings(story: Story) -> List<Finding> {
  claim result.size == story.facts.size
  claim every i, finding in result {
    identical(finding.fact, story.facts[i]) and finding.number == i + 1
  }

  claim every finding in result { are_origins_of(story, finding.fact, finding.origins) }
  claim every finding in result { compares_each_quote(story, finding) }

  spec all = quotations.whole_quotations(story.text)
  claim every finding in result { follows_scope(story.text, all, finding) }
  claim every finding in result { clears_no_part_alone(story, all, finding) }

  quoted = quotations.whole_quotations(story.text)
  var found = List<Finding>(), book = Phrasebook()
  for i, fact in story.facts { found.push(judge(story, fact, i + 1, quoted, edit book)) }
  found
}

// Unless the checker chooses otherwise, underlining less of a quotation never makes it pass.
pub spec fn clears_no_part_alone(story: Story, all: [Quotation], finding: Finding) -> Bool {
  finding.verdict != :cleared or finding.fact.scope != :whole_quotation or every it in all {
    if any word in it.word_spans { word.overlaps(finding.fact.span) } {
      is_supported(story, finding.fact, it.wording)
    }
  }
}

// What's compared is what the checker chose. It's called partial just when that leaves out a word
// of a quotation that the underline has a word of.
pub spec fn follows_scope(text: Str, all: [Quotation], finding: Finding) -> Bool {
  underline = finding.fact.span
  compared = finding.quotes.map(quote => quote.text)
  runs_on = any it in all {
    (any word in it.word_spans { word.overlaps(underline) })
      and any word in it.word_spans { not underline.covers(word) }
  }

  match finding.fact.scope {
    :whole_quotation => not finding.is_partial
      and compared == all.filter(it => it.has_word_under(underline)).map(it => it.wording)
    :quoted_words => finding.is_partial == runs_on
      and compared == quotations.quoted_under(text, all.flat_map(it => it.pieces), underline)
    :all_words => finding.is_partial == runs_on
      and compared.size == 1
      and compared[0] == underline.of_text(text)
  }
}

// The confirmations are the origins of the supporting excerpts, with none counted twice.
pub spec fn are_origins_of(story: Story, fact: Fact, ends: [SourceId]) -> Bool {
  opaque

  chains = story.repeats(fact.provenances)
  (every j in 0..ends.size {
    every i in 0..j { ends[i] != ends[j] }
  })
    and every end: SourceId {
      ends.has(end) == any link in fact.links {
        link.stance == :supports and traces_to(chains, link.source, end)
      }
    }
}

// A quotation passes just when a supporting excerpt bears it out.
pub spec fn compares_each_quote(story: Story, finding: Finding) -> Bool {
  every quote in finding.quotes {
    quote.passes == is_supported(story, finding.fact, quote.text)
  }
}

pub spec fn is_supported(story: Story, fact: Fact, quoted: Str) -> Bool {
  any link in fact.links {
    link.stance == :supports
      and matching.is_borne_out(matching.phrases(quoted), story.text_of(link.source), link.span)
  }
}

fn judge(
  story: Story,
  fact: Fact,
  number: Int,
  quoted: [Quotation],
  edit book: Phrasebook,
) -> Finding {
  claim identical(result.fact, fact) and result.number == number
  claim follows_scope(story.text, quoted, result)
  claim clears_no_part_alone(story, quoted, result)
  claim are_origins_of(story, fact, result.origins)
  claim compares_each_quote(story, result)

  ends = origins_of(story, fact)
  var quotes = List<QuoteResult>()
  for text in to_compare(story.text, quoted, fact) {
    phrases = book.look_up(text)
    quotes.push(QuoteResult {
      text,
      passes: fact.links.any(link => bears_out(story, link, phrases)),
    })
  }

  verdict = verdict_for(
    fact.links.any(link => link.is_unanswered()),
    ends.size,
    ends.size >= fact.origins_needed(),
    quotes.all(quote => quote.passes),
    fact.earlier_wording is not none,
  )
  is_partial = fact.scope != :whole_quotation and quoted.any(it => it.runs_past(fact.span))
  Finding { fact, number, origins: ends, quotes, is_partial, verdict }
}

fn to_compare(text: Str, quoted: [Quotation], fact: Fact) -> List<Text> {
  match fact.scope {
    :whole_quotation => quoted.filter(it => it.has_word_under(fact.span)).map(it => it.wording)
    :quoted_words => quotations.quoted_under(text, quoted.flat_map(it => it.pieces), fact.span)
    :all_words => [fact.span.of_text(text)]
  }
}

fn origins_of(story: Story, fact: Fact) -> List<SourceId> {
  claim are_origins_of(story, fact, result)

  origins.independent(story.repeats(fact.provenances), fact.supporters())
}

fn bears_out(story: Story, link: Link, quoted: [Phrase]) -> Bool {
  link.stance == :supports and matching.passes_in(quoted, story.text_of(link.source), link.span)
}

table verdict_for(
  is_contradicted: Bool,
  origin_count: Size,
  has_enough: Bool,
  quotes_pass: Bool,
  is_reworded: Bool,
) -> Verdict {
  true | _ | _     | _     | _    => :contradicted
  _    | 0 | _     | _     | _    => :unconfirmed
  _    | _ | false | _     | _    => :thin
  _    | _ | _     | false | _    => :misquoted
  _    | _ | _     | _     | true => :reworded
  _    | _ | _     | _     | _    => :cleared
}

// The worst come first, and those that are equally bad keep the article's order.
pub fn by_urgency(all: [Finding]) -> List<Finding> {
  claim is_permutation(result, all)
  claim every j in 0..result.size {
    every i in 0..j { urgency(result[i].verdict) >= urgency(result[j].verdict) }
  }

  all.sorted_by(finding => Int(finding.verdict))
}

pub spec fn urgency(verdict: Verdict) -> Int {
  match verdict {
    :contradicted => 3
    :unconfirmed | :thin => 2
    :misquoted | :reworded => 1
    :cleared => 0
  }
}
