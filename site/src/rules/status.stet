// Whether the article is fully checked.
import ./coverage { Stretch }
import ./outline { Outline }
import ./span { Span }
import ./story { Story }
import ./verdict { Finding }
import ./words { has_letter_or_digit }

pub type Status { pub readonly open_claims: Size, pub readonly passages: Size }

pub fn Status.new(findings: [Finding], all: [Stretch]) -> Status {
  Status {
    open_claims: findings.count(it => it.verdict != :cleared),
    passages: all.count(it => it.state == :unchecked),
  }
}

// The desk makes the same calls, but keeps each answer until what it depends on changes.
pub fn of_story(story: Story) -> Status {
  spec is_cleared = every finding in verdict.findings(story) { finding.verdict == :cleared }
  spec has_no_unchecked_word = every word in words.spans(story.text) {
    if has_letter_or_digit(word.of_text(story.text)) {
      is_accounted_for(story, word, outline.is_risky(story.text, word))
    }
  }

  claim result.is_fully_checked() == (is_cleared and has_no_unchecked_word)

  // Setting everything aside can't bury a contradiction.
  claim if result.is_fully_checked() {
    every fact in story.facts { not fact.links.any(link => link.is_unanswered()) }
  }

  (annotations, outlined) = (coverage.annotations_of(story), Outline(story.text))
  prove every word in outlined.words {
    (coverage.state_of(annotations, word) != :unchecked)
      == is_accounted_for(story, word.span, word.is_risky)
  }

  prove has_no_unchecked_word
    == every word in outlined.words { is_accounted_for(story, word.span, word.is_risky) }
  Status(verdict.findings(story), coverage.stretches(annotations, outlined))
}

// The word is underlined or set aside, and if it's set aside and risky, there's a reason.
pub spec fn is_accounted_for(story: Story, word: Span, is_risky: Bool) -> Bool {
  (any fact in story.facts { fact.span.overlaps(word) }) or any aside in story.asides {
    aside.span.covers(word) and if is_risky { has_letter_or_digit(aside.reason) }
  }
}

pub fn Status.is_fully_checked(self) -> Bool { @open_claims == 0 and @passages == 0 }

pub fn Status.label(self) -> Text {
  claim (result == "Fully checked") == @is_fully_checked()

  @phrases().join(" ")
}

// The label, in the parts that a line may break between.
pub fn Status.phrases(self) -> List<Text> {
  if @is_fully_checked() { return ["Fully checked"] }
  [
    "Not fully checked:",
    "{@open_claims.with_noun("open claim", "open claims")},",
    @passages.with_noun("unchecked passage", "unchecked passages"),
  ]
}
