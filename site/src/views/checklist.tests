import test_tabs { css, open_tab, role }
import ../driving { click_piece, drawn, enter, figures_shown, opened, select, start_from }
import ../rules/helpers { small_site }
import ../rules/outline { Part }
import ../rules/sketch { across, lengthwise, plot }

with test_tabs

const draft = "A layout with mistakes to find"

test "a sound layout says so, and its areas add up to the site" {
  tab = open_tab("/")
  expect tab.texts(css(".verdict")) == ["This layout meets every requirement."]
  expect tab.count(css(".checklist > li")) == 10 and tab.count(css(".unmet")) == 0
  expect tab.texts(css(".areas dd"))
    == ["10,917 m²", "59.8%", "5,265 m²", "28.8%", "2,070 m²", "11.3%", "18,252 m²", "100.0%"]
}

test "each mistake in the draft is reported, with its reason" {
  tab = open_tab("/")
  start_from(tab, draft)
  expect tab.texts(css(".verdict")) == ["This layout fails 5 of 10 checks."]
  expect tab.texts(css(".unmet .remark")) == [
    "Crowded row: Its parts need 3 m more than it has.",
    "Short row: 18 × 15 m is left over. Add a part, or give one a share of the rest.",
    "Back Lane: It meets a connected road at a corner, which doesn't count.",
    "Usable parks have 576 m², and 991.8 m² is needed.",
  ]

  // Plot 16 is on Back Lane too, but has the end of Temple Street.
  expect tab.texts(css(".plot-number")) == ["17", "18", "19", "20", "21", "22", "23"]
  expect tab.texts(css(".areas dd"))[6] == "1,170 m²"
  expect tab.texts(css(".part:has(.part-fault) .part-name"))
    == ["Crowded row", "Back row", "Back Lane", "Lane row", "Short row"]
}

test "a finding leads to its part, and goes once that's mended" {
  tab = open_tab("/")
  start_from(tab, draft)
  tab.click(css(".checklist button", text: "Crowded row"))
  expect drawn(tab, ".picked") == "1200 4800 6000 1500" and tab.value("Name") == "Crowded row"
  tab.click(css(".checklist button", text: "Back Lane"))
  tab.click("Move up")
  expect tab.count(css("#plan .on-cut-off-road")) == 1

  tab.click("Undo")
  select(tab, "Back row")
  enter(tab, "Width", "15")
  expect tab.count(css("#plan .on-cut-off-road")) == 0 and tab.count(css(".plot-number")) == 0
  expect figures_shown(tab)[0] == "29 of 29"
}

test "a picked plot shows its measurements, and what it fails" {
  tab = open_tab("/")
  click_piece(tab, "Plot 8")
  expect tab.texts(css(".details dd"))
    == ["9 × 15 m", "135 m²", "9 m, facing south", "5 × 10.5 m, 52.5 m²"]
  expect drawn(tab, "[data-name='Plot 8'] .building") == "6400 150 500 1050"

  enter(tab, "Copies", "12")
  expect tab.texts(css(".details p")) == ["Passes its checks."]
  click_piece(tab, "Plot 12")
  expect tab.texts(css(".details p"))
    == ["Its margins leave 2 × 10.5 m, and a building needs 4 m each way."]
  enter(tab, "Copies", "16")
  expect tab.texts(css(".details p"))
    == ["It has 4.5 m of frontage, and needs 6 m. It has 67.5 m², and needs 72 m²."]
}

test "splitting the main road either way cuts nothing off" {
  (split, junction) = each(("Split across", "6"), ("Split lengthwise", "7"))
  tab = open_tab("/")
  tab.click(role(:tab, "Site and rules"))
  enter(tab, "Junction width", junction)
  select(tab, "Main Road")

  // The middle street then has 4.5 m on each half, or else the entrance has 6 m on each.
  tab.click(split)
  tab.click(role(:tab, "Checks"))
  expect figures_shown(tab)[..2] == ["73 of 73", "5,871 m²"]
  expect tab.texts(css(".verdict")) == ["This layout meets every requirement."]
}

test "left-over strips of one name say which is which, and each leads to its own" {
  row = lengthwise([plot(:fixed(30))], :fixed(7))
  rows = each(List.filled(6, row), [Part { ..row, copies: 6 }])
  tab = opened(small_site(across(rows)))
  names =
    [0, 7, 14, 21, 28, 35].map(y => "Cut lengthwise (30 m from the west, {y} m from the north)")
  expect tab.texts(css(".culprits .link")) == names + ["Whole site"]
  tab.click(names[4])
  expect drawn(tab, ".picked") == "3000 2800 1000 700"
}

test "copies of a named road say which is which too" {
  tab = open_tab("/")
  tab.click(role(:tab, "Site and rules"))
  enter(tab, "Road width", "10")
  tab.click(role(:tab, "Checks"))
  expect tab.texts(css(".culprits .link"))[..4] == [
    "Cross street (0 m from the west, 15 m from the north)",
    "Cross street (0 m from the west, 54 m from the north)",
    "Cross street (0 m from the west, 93 m from the north)",
    "North Street",
  ]
}
