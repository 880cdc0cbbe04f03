test "capitals, punctuation and the style of an apostrophe don't matter" {
  expect keys("“We’ll see,” she SAID—twice.") == ["we'll", "see", "she", "said", "twice"]
  expect keys("'Well' the workers' say") == ["well", "the", "workers", "say"]
  expect keys(" … ") == [] and keys("") == []
}

test "a figure keeps its point, its sign and its unit" {
  expect keys("$4.5, 1,200 or -3% of .5") == ["$", "4.5", "1,200", "or", "-3", "%", "of", ".5"]
  expect keys("pages 3-4 at 9:30.") == ["pages", "3", "4", "at", "9:30"]
  expect keys("2½") == ["2", "½"]
}

test "a minus counts however it's typed, and before a point or a currency too" {
  minus = each("-", "–", "\u{2212}")
  expect keys("{minus}3 ({minus}.5) {minus}$5") == ["-3", "-.5", "-", "$", "5"]
}

test "the dash in a range isn't a minus, and per mille is a unit" {
  expect keys("3–4 $5-$6 so--7 8‰") == ["3", "4", "$", "5", "$", "6", "so", "7", "8", "‰"]
}

test "an accent counts, however it was typed" {
  expect keys("CAFE\u{301}") == keys("café")
  expect keys("cafe") != keys("café")
}

test "Chinese is compared a character at a time" {
  expect keys("我不知道。") == ["我", "不", "知", "道"]
}

test "words lie in order within their text" (text: Text) {
  found = spans(text)
  expect found.all(span => span.fits(text))
  for i in 1..found.size { expect found[i - 1].end <= found[i].start }
}

table Sample  | typed: Str | compared: Str {
  plain       | "safe"     | "safe"
  longer      | "UNSAFE"   | "unsafe"
  contraction | "We’ll"    | "we'll"
  accented    | "Résumé"   | "résumé"
  greek       | "Όχι"      | "όχι"
  bracketed   | "[T]he"    | "the"
  figure      | "1,200.5"  | "1,200.5"
  fraction    | "3/4"      | "3/4"
  sign        | "€"        | "€"
  wide        | "𠮷"       | "𠮷"
}

table Separator  | text: Str {
  space          | " "
  unbroken_space | "\u{a0}"
  line_break     | ",\n"
  dash           | "—"
  stop           | ".” “"
  aside          | " ("
}

test "a text gives back just the words that it was built from" (picks: List<(Sample, Separator)>) {
  text = picks.map(((sample, separator)) => "{sample.typed}{separator.text}").join("")
  expected: List<Text> = picks.map(((sample, _)) => sample.compared)
  expect keys(text) == expected
}

table Variant       | plain: Str | typed: Str {
  curled_apostrophe | "'"        | "’"
  turned_apostrophe | "'"        | "‘"
  acute_accent      | "'"        | "\u{b4}"
  grave_accent      | "'"        | "`"
  letter_apostrophe | "'"        | "\u{2bc}"
  prime             | "'"        | "\u{2032}"
  hyphen            | "-"        | "\u{2010}"
  unbroken_hyphen   | "-"        | "\u{2011}"
  figure_dash       | "-"        | "\u{2012}"
  en_dash           | "-"        | "–"
  wide_minus        | "-"        | "\u{ff0d}"
  wide_percent      | "%"        | "\u{ff05}"
  soft_hyphen       | "un"       | "un\u{ad}"
  word_joiner       | "un"       | "un\u{2060}"
}

test "a text has the same words, whichever look-alikes it's typed with" (variants: List<Variant>) {
  var text = "I can't call -3% or 4-5 unsafe, d'accord? 气温-3度"
  for variant in variants { text = text.replace(variant.plain, variant.typed) }
  expect keys(text) == [
    "i", "can't", "call", "-3", "%", "or", "4", "5", "unsafe", "d'accord", "气", "温", "-3", "度",
  ]
}
