import ./helpers {
  asides_of, finished_story, mill, passages_of, put_aside, redrafted, story_of, verdicts,
}

fn all_aside(article: Str, reason: Str = "") -> Story {
  var story = Story("Story", article)
  put_aside(edit story, article, reason: reason)
  story
}

test "a sentence stays set aside wherever it moves, and wherever its lines break" {
  story = redrafted(finished_story(), "What\na town. {mill.replace(" What a town.", "")}")
  expect passages_of(story) == [] and verdicts(story) == [:cleared, :cleared]
}

test "a new or changed sentence is unchecked" {
  expect passages_of(redrafted(finished_story(), "{mill} Nobody was paid.")) == ["Nobody was paid"]
  expect passages_of(redrafted(finished_story(), mill.replace("a town", "a poor town")))
    == ["What a poor town"]
  story = redrafted(finished_story(), mill.replace("2009", "2010"))
  expect passages_of(story) == ["and it was a pity"] and verdicts(story) == [:reworded, :cleared]
}

fn keeps(before: Str, after: Str) -> Bool {
  not asides_of(redrafted(all_aside(before, reason: "Why"), after)).is_empty()
}

test keeps {
  "It fell—fast.", "It  fell —\n fast." => true
  "It cost $2.", "It cost $\u{a0}2."    => true
  "工厂关闭了。", "工厂\n关闭了。"      => true
  "It fell a part.", "It fell apart."   => false
  "It was 3 -4.", "It was 3-4."         => false
  "It fell.", "It fell?"                => false
  "It fell.", "It Fell."                => false
  "It cost $2.", "It cost £2."          => false
  "It fell down.", "It fell\n\ndown."   => false
  "It fell.", "Nobody says\nIt fell."   => false
}

test "copies of a sentence are paired in order, and only if there are as many" {
  expect passages_of(redrafted(finished_story(), "{mill} What a town."))
    == ["What a town", "What a town"]
  var story = Story("Story", "Go on. Stop. Go on.")
  put_aside(edit story, "Stop. Go on.")
  expect passages_of(redrafted(story, "Stop. Go on.")) == ["Go on"]
  story = redrafted(story, "Stop. Go\non. Go on.")
  expect passages_of(story) == ["Go\non"] and asides_of(story) == ["Stop ()", "Go on ()"]
}

test "a reason goes with its words" {
  article = "She read “Moby-Dick” twice."
  story = redrafted(all_aside(article, reason: "A title"), "It rained.\n\n{article}")
  expect asides_of(story) == ["She read “Moby-Dick” twice (A title)"]
  expect passages_of(story) == ["It rained"]
}

test "words that a draft puts in a quotation are unchecked, and stay so without its marks" {
  article = "It rained. We left. It snowed."
  story = redrafted(all_aside(article), "“{article}”")
  expect passages_of(story) == ["It rained*", "We left*", "It snowed*"]
  expect passages_of(redrafted(story, article)) == ["It rained", "We left", "It snowed"]
  expect asides_of(redrafted(all_aside(article, reason: "A song"), "“{article}”"))
    == ["We left (A song)"]
}

test "a new speaker is unchecked, even where his quotation stays cleared" {
  var story = story_of("“We swam!” Bell said.", ["“We swam!”"], "We swam!")
  put_aside(edit story, "Bell said")
  expect passages_of(story) == []
  expect passages_of(redrafted(story, "“We swam!” Cole said.")) == ["Cole said"]
}
