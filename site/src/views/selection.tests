import test_tabs { css, open_tab }
import ../driving { click_piece, drawn, open_file, select }
import ../rules/helpers { small_site }
import ../rules/layout { as_json }
import ../rules/outline { Part }
import ../rules/sketch { across, lengthwise, park, plot, road }

with test_tabs

test "selecting a branch outlines each of its copies" {
  tab = open_tab("/")
  select(tab, "East wing")
  expect drawn(tab, ".selected") == "8400 0 7200 11700"
  select(tab, "Street")
  expect tab.count(css("#plan .selected")) == 3 and tab.count(css("#plan .picked")) == 0
}

test "clicking a plot selects its part, and traces the way to its frontage" {
  tab = open_tab("/")
  click_piece(tab, "Plot 18")
  expect drawn(tab, ".picked") == "900 3900 900 1500"
  expect tab.texts(css("[role=treeitem][aria-selected=true] .part-name")) == ["Plot"]
  expect tab.attribute(css("#plan .frontage"), "points") == "900,5400 1800,5400"
  expect tab.attribute(css("#plan .route"), "points")
    == "7800,11700 7800,11700 7800,11100 7800,5850 7200,5850 6750,5850 1350,5850 1350,5400"
}

test "the way to a plot on Park Lane is by the nearer street" {
  tab = open_tab("/")
  click_piece(tab, "Plot 64")
  route = tab.attribute(css("#plan .route"), "points") else ""
  expect route.contains("7800,9750") and route.ends_with("14100,5849")
}

test "the keyboard can pick a street that has copies, and trace the way to it" {
  tab = open_tab("/")
  select(tab, "Street")
  for key in ["down", "down", "enter"] { tab.press(key) }
  expect tab.value("Name") == "Cross street" and tab.count(css("#plan .picked")) == 0
  for _ in 0..2 { tab.press("alt+n") }
  expect tab.texts(css(".details dd")) == ["72 × 9 m", "648 m²"]
  expect drawn(tab, ".picked") == "0 5400 7200 900" and tab.count(css("#plan .route")) == 1
}

test "the keyboard reaches every piece that a pointer can" {
  set_time_limit(120s)
  site = small_site(across([
    lengthwise([Part { ..park(:fixed(9)), copies: 2 }, plot(:fixed(7), copies: 2)], copies: 2),
    road(:fixed(4)),
    lengthwise([plot(:fixed(50))], :fixed(3), copies: 2),
  ]))
  tab = open_tab("/")
  open_file(tab, as_json(site))
  select(tab, "Whole site")
  var reached = Set<Text>()
  for _ in site.outline.ids() {
    for _ in 0..4 {
      tab.press("alt+n")
      if tab.count(css("#plan .picked")) == 1 { reached.add(drawn(tab, ".picked")) }
    }

    for key in ["down", "enter"] { tab.press(key) }
  }

  expect reached.size == tab.count(css("#plan .piece"))
}
