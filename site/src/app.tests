import test_tabs { css, open_tab }
import ./driving { enter, figures_shown, select }

with test_tabs

test "the first screen draws the township and adds it up" {
  tab = open_tab("/")
  expect tab.count(css("#plan .plot")) == 73 and tab.count(css("#plan .connected")) == 7

  // Of 18,252 m², the park has 30 × 69 and the roads have 12 × 117 + 5 × 9 × 72 + 9 × 69.
  expect figures_shown(tab) == ["73 of 73", "5,871 m²", "11.3%", "28.8%"]
}

test "the figures show what the latest change gained or lost" {
  tab = open_tab("/")
  select(tab, "Main Road")

  // Each wing loses 1 m, which comes out of eight rows whose buildings are 10.5 m deep.
  enter(tab, "Width", "14")
  expect tab.texts(css(".change span")) == ["(−84)"]
  tab.click("Undo")
  expect tab.count(css(".change span")) == 0

  select(tab, "West wing")
  tab.click("Turn")
  expect tab.texts(css(".change span"))[0] == "(−48)"
}

test "on a phone the plan stays in sight while the outline is changed" {
  tab = open_tab("/")
  tab.resize(390, 800)
  select(tab, "West wing")
  tab.click("Turn")
  expect figures_shown(tab)[0] == "25 of 73"
  plan = tab.bounding_box(css("#plan"))
  expect plan.y >= 0.0 and plan.y + plan.height < 500.0
  expect not tab.overflows_horizontally(css("html"))
  expect not tab.overflows_horizontally(css(".top-bar"))
}
