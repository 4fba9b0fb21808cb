// No claim covers what a view draws. So these tests open a layout that fails every check, and
// compare all that the page says of it with answers that were worked out by hand.
import test_tabs { css, open_tab, role }
import ./driving { click_piece, enter, figures_shown, keep_as_trial, opened, start_from }
import ./rules/helpers { every_fault }

with test_tabs

const corner = "It meets a connected road at a corner, which doesn't count."
const no_edge = "It shares no edge with a connected road."

test "each check lists its own pieces, and gives just the reasons that belong to it" {
  tab = opened(every_fault())
  expect tab.texts(css(".verdict")) == ["This layout fails 10 of 10 checks."]
  expect tab.count(css(".checklist [aria-label='Not met']")) == 10
  listed = List.filled_by(
    10,
    at => tab.texts(css(".checklist > li:nth-child({at + 1}) :is(p, .plot-number)")).join(" | "),
  )
  expect listed == [
    "Every cut fits | Crowded row: Its parts need 5 m more than it has.",
    "No land is left over | Short row: 21 × 8 m is left over. Add a part, or give one a share of the rest.",
    "The entrance opens onto a road | It runs past the corner of the site.",
    "Roads connect to the entrance | Lane: It has no junction of 4.5 m or more with a connected road.",
    "Roads are at least 7 m wide | Lane: It's 6 m wide, and needs 7 m.",
    "Plots have 6 m on a connected road that's wide enough | 1 | 2 | 5 | 7 | 8",
    "Plots are at least 72 m² | 2 | 4",
    "Margins leave 4 m each way to build | 6",
    "Parks have access and are 10 m wide | Strip: It's 8 m wide, and needs 10 m.",
    "Open space is at least 10.0% of the site | Usable parks have 258.75 m², and 306 m² is needed.",
  ]

  // Plot 2 fails the sixth check and the seventh.
  reasons = [6, 7].map(
    row => tab.attribute(css(".checklist > li:nth-child({row}) [aria-label='Plot 2']"), "data-tip")
      else ""
  )
  expect reasons == ["It has 4.5 m of frontage, and needs 6 m.", "It has 67.5 m², and needs 72 m²."]
}

test "a check that many plots fail names forty, and counts the rest" {
  tab = open_tab("/")
  tab.click(role(:tab, "Site and rules"))
  enter(tab, "Plot area", "1000")
  tab.click(role(:tab, "Checks"))
  expect tab.count(css(".plot-number")) == 40
    and tab.texts(css(".culprits .remark")) == ["and 33 more"]
}

test "the figures count only the plots and the parks that they should" {
  expect open_tab("/").count(css(".figures > .danger")) == 0
  tab = opened(every_fault())

  // Plots 3 and 9 pass, and have 73.5 + 149.5 m² to build on. Only Green is open space.
  expect figures_shown(tab) == ["2 of 9", "223 m²", "8.4%", "28.3%"]
  expect tab.texts(css(".figures > .danger dt")) == ["Plots that pass", "Open space"]
  expect tab.texts(css(".areas :is(dt, dd)")) == [
    "Plots", "1,461.25 m²", "47.8%",
    "Roads", "866 m²", "28.3%",
    "Parks", "378.75 m²", "12.4%",
    "Not assigned", "354 m²", "11.6%",
    "Whole site", "3,060 m²", "100.0%",
  ]
}

test "the schedule and the sheet give every plot its own line" {
  tab = opened(every_fault())
  tab.click(role(:tab, "Schedule"))
  expect tab.texts(css(".schedule td")).chunks(5).map(cells => cells.join(" | ")) == [
    "1 | 12.25 × 15 | 183.75 | 2.25 | 0.00",
    "2 | 4.5 × 15 | 67.50 | 4.50 | 0.00",
    "3 | 9 × 15 | 135.00 | 9.00 | 73.50",
    "4 | 10 × 7 | 70.00 | 7.00 | 27.50",
    "5 | 10 × 8 | 80.00 | 0.00 | 0.00",
    "6 | 20 × 8 | 160.00 | 20.00 | 36.00",
    "7 | 20 × 15 | 300.00 | 0.00 | 0.00",
    "8 | 15 × 15 | 225.00 | 0.00 | 0.00",
    "9 | 16 × 15 | 240.00 | 15.00 | 149.50",
  ]
  expect tab.texts(css(".schedule td:has(.failure)")) == ["1", "2", "4", "5", "6", "7", "8"]
  expect tab.texts(css(".schedule-totals :is(strong, span)")) == [
    "9 plots: 1,461.25 m², of which 223 m² is left for building.",
    "Another 63.5 m² on failing plots is left out.",
  ]

  // Plot 8 touches the lane at a corner, but the lane isn't connected.
  tab.click("Sheet")
  expect tab.texts(css("dialog td")).chunks(7).map(cells => cells[3..].join(" | ")) == [
    "2.25 | South | 0.00 | It has 2.25 m of frontage, and needs 6 m.",
    "4.50 | South | 0.00 | It has 4.5 m of frontage, and needs 6 m. It has 67.5 m², and needs 72 m².",
    "9.00 | South | 73.50 | Passes",
    "7.00 | East | 27.50 | It has 70 m², and needs 72 m².",
    "0.00 |  | 0.00 | {corner}",
    "20.00 | North | 36.00 | Its margins leave 18 × 2 m, and a building needs 4 m each way.",
    "0.00 |  | 0.00 | {no_edge}",
    "0.00 |  | 0.00 | {no_edge}",
    "15.00 | East | 149.50 | Passes",
  ]
}

test "the plan marks the pieces that fail, and traces only the connected roads" {
  tab = opened(every_fault())
  expect tab.texts(css("#plan .piece:not(.fails) text")) == ["3", "Green", "9"]
  expect tab.texts(css("#plan .piece.fails text"))
    == ["1", "2", "Strip", "4", "5", "6", "Left over", "Needs 5 m more", "7", "8"]
  expect tab.texts(css("#plan :is(.on-road, .on-cut-off-road)"))
    == ["Street · 7 m", "Lane · not connected", "Main · 9 m"]

  // There's a line along each of two roads, one through their junction and one through the gate.
  expect tab.count(css("#plan .centre-line")) == 4
  click_piece(tab, "Plot 1")
  expect tab.texts(css(".details dd")) == ["12.25 × 15 m", "183.75 m²", "2.25 m, facing south"]
}

test "a trial is judged by its own figures, and not by the open layout's" {
  tab = opened(every_fault())
  tab.click(role(:tab, "Trials"))
  tab.click(keep_as_trial)
  start_from(tab, "A main road with cross streets")
  expect tab.texts(css(".trial p"))
    == ["2 of 9 plots pass (−71)", "223 m² to build (−5,648)", "8.4% open space", "Fails 10 checks"]
}
