// What the page says of a colony that has EWS plots on a lane, beside General ones on a street.
import test_tabs { BrowserTab, css, open_tab, role }
import ./driving {
  add_class, click_piece, enter, figures_shown, open_file, opened, reason_for, schedule_totals,
  select, unmet,
}
import ./rules/classes { Basis }
import ./rules/helpers { colony }
import ./rules/layout { Entrance, Layout, as_json }
import ./rules/percents { Percent }
import ./rules/sketch { across, park, plot, road }

with test_tabs

test "the colony meets every check, and no heading quotes a figure that's untrue of EWS" {
  tab = opened(colony(lane: each(road(:fixed(6)), across([road(), road()], :fixed(6)))))
  expect tab.texts(css(".verdict")) == ["This layout meets every requirement."]
  expect figures_shown(tab)[..2] == ["28 of 28", "1,130 m²"]
  expect tab.texts(css(".checklist p"))[4..] == [
    "Roads have the general width, or are lanes that suit their plots",
    "Roads of the general width can be reached without a lane",
    "Plots have their class's frontage on a connected road that's wide enough",
    "Plots have an area that their class allows",
    "Margins leave each plot its class's width to build",
    "Parks have access and are 10 m wide",
    "Open space is at least 0.0% of the site",
    "Usable parks have 0 m², and 0 m² is needed.",
    "EWS has at least 20.0% of the plots, by number",
    "It has 20 plots that pass, and needs 6.",
  ]
}

test "a share's check says what the class has and needs" {
  (share, share_by, failure) = each(
    (Percent(71.4), Basis.number, ""),
    (
      Percent(71.5),
      Basis.number,
      "EWS has at least 71.5% of the plots, by number: It has 20 plots that pass, and needs 21.",
    ),
    (Percent(37.5), Basis.area, ""),
    (
      Percent(37.6),
      Basis.area,
      "EWS has at least 37.6% of the plots, by area: It has 720 m² in plots that pass, and needs 721.92 m².",
    ),
  )
  var layout = colony()
  layout.requirements.classes[0].share = share
  layout.requirements.classes[0].share_by = share_by
  tab = opened(layout)
  expect unmet(tab).join(": ") == failure and figures_shown(tab)[0] == "28 of 28"
}

test "an entrance at the lane's end fails only the check on lanes" {
  tab = opened(Layout { ..colony(), entrance: Entrance { side: :east, offset: 9, width: 6 } })
  expect figures_shown(tab)[0] == "28 of 28"
  expect unmet(tab) == [
    "Roads of the general width can be reached without a lane",
    "Main: It can be reached from the entrance only through a lane.",
    "Street: It can be reached from the entrance only through a lane.",
  ]
}

test "a park doesn't spoil a lane, and gets no frontage from it" {
  var layout = colony([plot(copies: 5, class: 1), park(:fixed(20))])
  layout.requirements.park_width = 9
  tab = opened(layout)
  expect figures_shown(tab)[..3] == ["23 of 23", "1,000 m²", "0.0%"]
  expect unmet(tab)
    == ["Parks have access and are 9 m wide", "Park 1: Its road is too narrow to give it access."]
  expect reason_for(tab, "Lane") == "Passes its checks, as a lane."
}

fn details_of(tab: BrowserTab, name: Str) -> List<Text> {
  click_piece(tab, name)
  tab.texts(css(".details :is(.badge, dd)"))
}

test "a plot's details name its class, and give what its class's margins leave" {
  tab = opened(colony())
  expect details_of(tab, "Plot 1")
    == ["EWS", "4 × 9 m", "36 m²", "4 m, facing south", "2.5 × 6.5 m, 16.25 m²"]
  expect details_of(tab, "Plot 2")[4] == "4 × 6.5 m, 26 m²"
  expect details_of(tab, "Plot 21")[0] == "General" and details_of(tab, "Lane")[0] == "40 × 6 m"
}

test "one General plot beside the lane fails it, and every plot that relied on it" {
  tab = opened(colony())
  click_piece(tab, "Plot 10")
  tab.click("Separate copies")
  tab.type("Class", "General")
  expect figures_shown(tab)[0] == "8 of 28"
  expect unmet(tab)[..2] == [
    "Roads have the general width, or are lanes that suit their plots",
    "Lane: It's 6 m wide, and needs 9 m.",
  ]
  expect unmet(tab).last() == "It has 0 plots that pass, and needs 6."
  expect reason_for(tab, "Plot 2").starts_with("Its road is too narrow")
  for name in ["Plot 1", "Plot 11"] {
    expect reason_for(tab, name)
      == "Its margins leave 1.5 × 7.5 m, and a building needs 2.5 m each way."
    expect details_of(tab, name)[3] == "9 m, facing west"
  }

  expect schedule_totals(tab) == [
    "28 plots: 1,920 m², of which 630 m² is left for building.",
    "Another 22.5 m² on failing plots is left out.",
  ]
}

test "a class that needs a wider road is given to the whole site at once, and fails no road" {
  tab = open_tab("/")
  expect not tab.is_visible("Class of its plots")
  add_class(tab, "HIG")
  enter(tab, "HIG road width", "12")
  tab.type("Class of its plots", "HIG")
  expect figures_shown(tab)[..3] == ["14 of 73", "1,177 m²", "11.3%"]
  expect schedule_totals(tab) == ["73 plots: 10,917 m², of which 1,177.5 m² is left for building."]
  tab.click("Download CSV")
  expect tab.downloads()[0].text().lines().count(it => it.contains("Its road is too narrow")) == 59
  tab.click(role(:tab, "Checks"))
  expect tab.texts(css(".unmet .rule"))
    == ["Plots have their class's frontage on a connected road that's wide enough"]
  tab.click("Undo")
  expect figures_shown(tab)[0] == "73 of 73"
}

test "the outline names each plot's class, and a branch with several offers to make them one" {
  tab = opened(colony([plot(copies: 9, class: 1), plot()]))
  expect tab.texts(css(".part-class")) == ["EWS, General", "EWS", "General", "General"]
  select(tab, "Lane")
  expect tab.count(css(".class-choice")) == 0
  select(tab, "First row")
  expect tab.value("Class of its plots") == "mixed"
  tab.type("Class of its plots", "EWS")
  expect figures_shown(tab)[0] == "28 of 28" and tab.value("Class of its plots") == "1"
  tab.click("Undo")
  expect tab.value("Class of its plots") == "mixed"
  click_piece(tab, "Plot 10")
  expect tab.texts(css(".part:has(.swatch) .part-class")) == ["EWS", "General"]
}

fn spreadsheet(tab: BrowserTab) -> List<Text> {
  tab.click(role(:tab, "Schedule"))
  tab.click("Download CSV")
  (tab.downloads().last()?.text() else "").replace("\"", "").lines().map(line => copy line)
}

test "the schedule, the CSV and the sheet name each plot's class" {
  tab = opened(colony(lane: each(road(:fixed(6)), across([road(), road()], :fixed(6)))))
  lines = spreadsheet(tab)
  expect lines[0].ends_with(",Left for building (m²),Result,Class")
  expect lines[1] == "1,4.00,9.00,36.00,4.00,South,16.25,Passes,EWS"
  expect lines[2] == "2,4.00,9.00,36.00,4.00,South,26.00,Passes,EWS"
  expect lines[21] == "21,10.00,15.00,150.00,10.00,South,63.00,Passes,General"
  expect tab.texts(css(".schedule td"))[..6] == ["1", "EWS", "4 × 9", "36.00", "4.00", "16.25"]
  expect schedule_totals(tab) == ["28 plots: 1,920 m², of which 1,130.5 m² is left for building."]
  tab.click("Sheet")
  tab.set_printing(true)
  expect tab.texts(css("dialog .schedule td:nth-child(2)"))
    == List<Text>.filled(20, "EWS") + List<Text>.filled(8, "General")
}

test "a class is renamed, saved and opened, and then deleted and brought back" {
  first = opened(colony())
  first.click(role(:tab, "Site and rules"))
  enter(first, "Name of EWS", " LIG ")
  first.click("Save")
  tab = open_tab("/", browser: "another")
  open_file(tab, first.downloads()[0].text())
  expect figures_shown(tab)[..2] == ["28 of 28", "1,130 m²"] and unmet(tab) == []
  expect lines_of(tab, ".class-totals", 5)[0] == "LIG | 20 | 20 | 720 | 500.5"
  expect spreadsheet(tab)[1].ends_with(",16.25,Passes,LIG")

  tab.click(role(:tab, "Site and rules"))
  tab.click("Delete LIG")
  tab.click(role(:tab, "Checks"))
  expect figures_shown(tab)[0] == "8 of 28" and tab.count(css(".checklist > li")) == 10
  expect unmet(tab)[..2] == ["Roads are at least 9 m wide", "Lane: It's 6 m wide, and needs 9 m."]
  expect tab.count(css(".class-totals")) == 0 and spreadsheet(tab)[0].ends_with(",Result")

  tab.click("Undo")
  expect figures_shown(tab)[0] == "28 of 28" and spreadsheet(tab)[1].ends_with(",LIG")
}

fn lines_of(tab: BrowserTab, table: Str, columns: Int) -> List<Text> {
  tab.texts(css("{table} td")).chunks(columns).map(cells => cells.join(" | "))
}

test "the area statement has a line for each class and for General, and counts those that pass" {
  tab = opened(colony())
  expect lines_of(tab, ".class-totals", 5)
    == ["EWS | 20 | 20 | 720 | 500.5", "General | 8 | 8 | 1,200 | 630"]

  // Plot 10 is then too small, and no EWS plot has a road that it can use but the main one.
  add_class(tab, "HIG")
  click_piece(tab, "Plot 10")
  tab.click("Separate copies")
  tab.type("Class", "General")
  tab.click("Sheet")
  expect lines_of(tab, "dialog .class-totals", 5)
    == ["EWS | 19 | 0 | 684 | 0", "HIG | 0 | 0 | 0 | 0", "General | 9 | 8 | 1,236 | 630"]
}

test "the sheet lists each class's requirements, and doesn't give General's margins as everyone's" {
  tab = opened(colony())
  tab.click("Sheet")
  tab.set_printing(true)
  expect lines_of(tab, ".class-rules", 7) == [
    "EWS | 3.5 | 30 to 50 | 2.5 | 6 | 1.5 / 1 / 0 | 20.0% by number",
    "General | 6 | 72 or more | 4 | 9 | 3 / 1.5 / 1 | None",
  ]
  expect tab.texts(css("dialog hgroup p")) == [
    "A trial layout, and not a sanctioned plan. Each class has its own margins, which are listed below.",
  ]
}

test "the plan and its legend give a class its own colour, which a failing plot has in one corner" {
  tab = opened(colony([plot(:fixed(4), copies: 8, class: 1), plot(class: 1)]))
  expect tab.texts(css(".legend li"))[..3] == ["General plot", "EWS plot", "Left for building"]
  expect tab.count(css(".legend [data-class='1']")) == 1
  expect tab.count(css("#plan .piece[data-class='1']")) == 19
  expect tab.texts(css("#plan .piece:has(.class-mark) text")) == ["9"]
  expect tab.texts(css("#plan .piece.fails text")) == ["9"]
}

test "a road's label is backed in a fault's colour just when the road fails" {
  tab = opened(colony())
  expect tab.count(css("#plan .on-road")) == 3 and tab.count(css("#plan .on-road.fails")) == 0
  open_file(tab, as_json(colony(lane: road(:fixed(5), name: "Lane"))))
  expect tab.texts(css("#plan .on-road.fails")) == ["Lane · 5 m"]
}
