import ./helpers { story_of }
import ./story { Scope }

test "with several quotations in a claim, each remark names its own" {
  article = "He said “we won” and “they lost badly” and “it was … fair”."
  story = story_of(article, [article], "We won. They lost narrowly. It was all fair.")
  expect entries(story)[0].remarks[..3] == [
    "The quotation “we won” matches Ann, word for word.",
    "Compared with Ann, the quotation “they lost badly” has “badly” for “narrowly”. Can we print the exact words?",
    "The quotation “it was … fair” matches Ann. With an ellipsis, it leaves out “all”.",
  ]
}

test "the remark that only part was compared names its quotation too" {
  var story =
    story_of("He said “we won” and “they lost badly”.", ["we won” and “they lost"], "Yes.")
  story.facts[0].scope = each(Scope.quoted_words, Scope.all_words)
  expect entries(story)[0].remarks.filter(it => it.starts_with("Only part")) == [
    "Only part of the quotation “they lost badly” was compared. Its words outside the underline weren’t.",
  ]
}
