// What the page says of roads and parks that are in pieces, or are too narrow.
import test_tabs { BrowserTab, css, open_tab, role }
import ./driving { enter, figures_shown, open_file, opened, reason_for, schedule_totals, unmet }
import ./rules/helpers { street_of }
import ./rules/layout { Entrance, Layout, as_json }
import ./rules/lengths { Length }
import ./rules/outline { Part, numbered }
import ./rules/requirements { Requirements }
import ./rules/sketch { across, lengthwise, park, plot, road }

with test_tabs

fn road_labels(tab: BrowserTab) -> List<Text> { tab.texts(css("#plan .on-road")) }

test "a street passes whole, with a short last piece, or in two halves" {
  tab = opened(
    street_of(
      each(road(), lengthwise([road(:fixed(55)), road(:fixed(5))]), across([road(), road()]))
    )
  )
  expect unmet(tab) == []
  expect figures_shown(tab)[..2] == ["12 of 12", "1,008 m²"]
  expect road_labels(tab)[0] == "Road 1 · 9 m" and road_labels(tab).all(it => it.ends_with(" 9 m"))
}

test "a narrow street in pieces is told the width that it has on the ground" {
  street = street_of(lengthwise([road(:fixed(55)), road(:fixed(5))]))
  expect unmet(opened(Layout { ..street, length: 38 }))[..3] == [
    "Roads are at least 9 m wide",
    "Road 1: It's 8 m wide, and needs 9 m.",
    "Road 2: It's 8 m wide with the road that adjoins it, and needs 9 m.",
  ]
}

fn with_junction(layout: Layout, junction: Length) -> Layout {
  Layout { ..layout, requirements: Requirements { ..layout.requirements, junction } }
}

test "an entrance joins both halves of a street, if it's wide enough itself" {
  halves = street_of(across([road(), road()]))
  tab = opened(with_junction(halves, 6))
  expect unmet(tab) == [] and figures_shown(tab)[0] == "12 of 12"
  open_file(tab, as_json(with_junction(halves, 9.01)))
  expect unmet(tab)[..2] == [
    "The entrance opens onto a road",
    "No unbroken stretch of road meets it along 9.01 m or more.",
  ]
}

test "halves that meet halves have no junction, and aren't told that they meet at a corner" {
  halves = across([road(), road()])
  tab = opened(with_junction(street_of(lengthwise([halves, halves])), 6))
  expect unmet(tab)[..3] == [
    "Roads connect to the entrance",
    "Road 3: It has no junction of 6 m or more with a connected road.",
    "Road 4: It has no junction of 6 m or more with a connected road.",
  ]
}

// Half of a site, with a row of this depth, a 9 m street and another row.
fn half_with_street(depth: Length) -> Part {
  row = [plot(copies: 3)]
  across([lengthwise(row, :fixed(depth)), road(:fixed(9)), lengthwise(row)])
}

test "streets that are out of line are joined if they share just the junction width" {
  tab = opened(Layout {
    ..street_of(road()),
    length: 54,
    outline: numbered(lengthwise([half_with_street(15), half_with_street(19.5)])),
  })

  expect unmet(tab) == [] and figures_shown(tab)[..2] == ["12 of 12", "1,647 m²"]
  tab.click(role(:tab, "Site and rules"))
  enter(tab, "Junction width", "4.51")
  expect figures_shown(tab)[..2] == ["6 of 12", "813 m²"]
  expect reason_for(tab, "Road 2") == "It has no junction of 4.51 m or more with a connected road."
}

const narrow_road = "Its road is too narrow to give it access."

fn failing_plots(tab: BrowserTab) -> List<Text> { tab.texts(css(".plot-number")) }

test "no plot passes on a road that's a centimetre too narrow, and each is told why" {
  tab = opened(Layout { ..street_of(road()), length: 38.99 })
  expect figures_shown(tab)[..2] == ["0 of 12", "0 m²"]
  expect road_labels(tab) == ["Road 1 · 8.99 m"]
  expect unmet(tab) == [
    "Roads are at least 9 m wide",
    "Road 1: It's 8.99 m wide, and needs 9 m.",
    "Plots have 6 m on a connected road that's wide enough",
  ]
  expect reason_for(tab, "Plot 12") == narrow_road
  tab.click(role(:tab, "Schedule"))
  tab.click("Download CSV")
  expect tab.downloads()[0].text().replace("\"", "").lines()[1..].join("\n")
    == List.filled_by(12, at => "{at + 1},10.00,15.00,150.00,0.00,,0.00,{narrow_road}").join("\n")
}

test "where only the main road is wide enough, only its plots pass, and the park doesn't count" {
  tab = open_tab("/")
  tab.click(role(:tab, "Site and rules"))
  enter(tab, "Road width", "12")
  expect figures_shown(tab)[..3] == ["14 of 73", "1,177 m²", "0.0%"]
  expect tab.texts(css("#plan .piece:not(.fails) text")).join(" ")
    == "8 16 24 32 40 48 49 55 56 57 58 59 60 68"
  expect reason_for(tab, "Gulmohar Park") == narrow_road
  expect schedule_totals(tab) == ["73 plots: 10,917 m², of which 1,177.5 m² is left for building."]
}

test "half a street gives no frontage if the other half stops short" {
  tab = opened(street_of(across([road(), lengthwise([road(:fixed(40)), park()])])))
  expect figures_shown(tab)[..2] == ["4 of 12", "336 m²"]
  expect failing_plots(tab) == ["1", "2", "3", "4", "5", "6", "11", "12"]
  expect unmet(tab)[..3] == [
    "Roads are at least 9 m wide",
    "Road 1: It's 4.5 m wide, and needs 9 m.",
    "Plots have 6 m on a connected road that's wide enough",
  ]
}

test "a plot with a scrap of narrow road isn't told that it has no road, or that widening would do" {
  var layout = Layout { ..street_of(road()), length: 38.99 }
  layout.requirements.frontage = 10.01
  expect reason_for(opened(layout), "Plot 1")
    == "It shares no edge with a connected road that's wide enough."
}

// A site of 39 m by 60 m, with a road down its west side and then these parks.
fn road_and(parks: [Part]) -> Layout {
  Layout {
    title: "Parks",
    width: 39,
    length: 60,
    entrance: Entrance { side: :north, offset: 0, width: 9 },
    outline: numbered(lengthwise([road(:fixed(9))] + parks)),
  }
}

test "parks count down a chain from the one that has frontage" {
  tab = opened(road_and([park(), park(), park()]))
  expect unmet(tab) == [] and figures_shown(tab)[2] == "76.9%"
  expect tab.is_visible("Usable parks have 1,800 m², and 234 m² is needed.")
}

test "each piece of a park has to be wide enough by itself" {
  tab = opened(road_and([park(:fixed(20.01)), park(:fixed(9.99))]))
  expect unmet(tab)
    == ["Parks have access and are 10 m wide", "Park 2: It's 9.99 m wide, and needs 10 m."]
  expect tab.is_visible("Usable parks have 1,200.6 m², and 234 m² is needed.")
}
