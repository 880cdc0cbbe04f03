import test_tabs { css, open_tab }

with test_tabs

test "a changed word is shown over the one that was said" {
  tab = open_tab("/")
  tab.click("Claim 5: Quotation differs")
  expect tab.is_visible("The quotation doesn’t match")
  expect tab.texts(css(".word-different")) == ["completely generally"]
  expect tab.count(css(".word-same")) == 6
}

test "a quotation with an ellipsis passes, for as long as its excerpt is linked" {
  tab = open_tab("/")
  tab.click("Claim 4: Cleared")
  expect tab.is_visible("The quotation matches")
  expect tab.texts(css(".word-cut")) == ["… right down there"]
  tab.click("Unlink")
  expect tab.is_visible("The quotation has no source yet") and tab.count(css(".word-same")) == 0
}
