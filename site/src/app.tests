import test_tabs { css, open_tab }

with test_tabs

test "a first visit shows the example, with its worst claims first" {
  tab = open_tab("/")
  expect tab.texts(css(".overview h2")) == ["3 of 7 cleared"]
  expect tab.texts(css(".overview li strong")) == [
    "6 · Contradicted",
    "7 · Unconfirmed",
    "3 · Thinly supported",
    "5 · Quotation differs",
    "1 · Cleared",
    "2 · Cleared",
    "4 · Cleared",
  ]
  expect tab.count(css(".progress .tone-cleared")) == 3 and tab.count(css(".progress span")) == 7
  expect tab.texts(css("#article mark.tone-contradicted"))
    == ["The town beach was not closed once last summer."]
}

test "a claim's number opens it" {
  tab = open_tab("/")
  tab.click("Claim 3: Thinly supported")
  expect tab.texts(css("#article mark.open"))
    == ["Nitrogen in the harbor has fallen by 40 percent."]
}
