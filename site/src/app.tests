import test_tabs { css, open_tab }

with test_tabs

test "the first screen draws the township and adds it up" {
  tab = open_tab("/")
  expect tab.count(css("#plan .plot")) == 73 and tab.count(css("#plan .connected")) == 7

  // Of 18,252 m², the park has 30 × 69 and the roads have 12 × 117 + 5 × 9 × 72 + 9 × 69.
  expect tab.texts(css(".figures dd")) == ["73 of 73", "5,871 m²", "11.3%", "28.8%"]
}
