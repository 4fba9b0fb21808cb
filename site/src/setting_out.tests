// The setting-out step, from choosing it to what's printed and saved.
import test_tabs { BrowserTab, css, open_tab, role }
import ./driving {
  choose_step, click_piece, drawn, enter, figures_shown, keep_as_trial, open_file, opened,
  reason_for, schedule_totals, select, start_from, step_shown, unmet,
}
import ./rules/examples { Example }
import ./rules/layout { Entrance, Layout }
import ./rules/outline { Part, numbered }
import ./rules/requirements { Requirements }
import ./rules/sketch { across, lengthwise, plot, road }

with test_tabs

// A site of 50 m by 24 m, with a 15 m row to the north of a 9 m road.
fn street(row: [Part] = [plot(copies: 7)]) -> Layout {
  Layout {
    title: "The street",
    width: 50,
    length: 24,
    entrance: Entrance { side: :west, offset: 15, width: 9 },
    outline: numbered(across([lengthwise(row, :fixed(15), name: "Row"), road(:fixed(9))])),
    requirements: Requirements { open_space: 0 },
  }
}

// The widths of the plots in the plan, in centimetres.
fn widths_drawn(tab: BrowserTab) -> Text {
  List
    .filled_by(tab.count(css("#plan .plot")), at => {
      tab.attribute(css("#plan [data-name='Plot {at + 1}'] .plot"), "width") else "?"
    })
    .join(" ")
}

fn widths_of(tab: BrowserTab, first_plot: Int, last_plot: Int) -> Text {
  widths_drawn(tab).split(' ').list()[first_plot - 1..last_plot].join(" ")
}

test "there are five steps to choose from, and it starts at 1 cm" {
  tab = open_tab("/")
  expect step_shown(tab) == "1"
  expect tab.texts(css(".report > .field option")) == ["1 cm", "5 cm", "10 cm", "25 cm", "50 cm"]
}

test "seven shares come out in whole steps, and still fill the street" {
  (step, widths) = each(
    (1, "714 714 714 715 714 714 715"),
    (10, "710 710 720 710 720 710 720"),
    (50, "700 700 700 750 700 700 750"),
  )
  tab = opened(street())
  choose_step(tab, step)
  expect widths_drawn(tab) == widths and figures_shown(tab)[..2] == ["7 of 7", "378 m²"]
  tab.click(role(:tab, "Checks"))
  expect tab.texts(css(".verdict")) == ["This layout meets every requirement."]
}

test "the checks go by the stepped widths, and a change of step is one undo" {
  tab = opened(street())
  choose_step(tab, 10)
  enter(tab, "Frontage", "7.1")
  expect figures_shown(tab)[0] == "7 of 7"
  choose_step(tab, 50)
  expect figures_shown(tab)[..2] == ["2 of 7", "115 m²"]
  expect schedule_totals(tab) == ["7 plots: 750 m², of which 115.5 m² is left for building."]
  expect tab.texts(css("#plan .piece.fails text")) == ["1", "2", "3", "5", "6"]
  expect reason_for(tab, "Plot 1") == "It has 7 m of frontage, and needs 7.1 m."
  tab.click("Undo")
  expect step_shown(tab) == "10" and figures_shown(tab)[0] == "7 of 7"
}

test "fixed widths aren't rounded, and a mirror deals the steps out afresh" {
  tab = opened(street([plot(:fixed(6.37)), plot(), plot(:shares(2)), plot(:fixed(6.63))]))
  choose_step(tab, 25)
  expect widths_drawn(tab) == "637 1225 2475 663"
  expect figures_shown(tab)[..2] == ["4 of 4", "441 m²"]
  select(tab, "Row")
  tab.click("Mirror")
  expect widths_drawn(tab) == "663 2450 1250 637"
  expect figures_shown(tab)[..2] == ["4 of 4", "441 m²"]
}

test "a share that's fixed takes its narrowest stepped width, and the rest is left over" {
  tab = opened(street())
  choose_step(tab, 10)
  select(tab, "Plot")
  tab.click("Fixed width")
  expect widths_drawn(tab) == "710 710 710 710 710 710 710"
  expect figures_shown(tab)[..2] == ["7 of 7", "374 m²"]
  expect schedule_totals(tab) == ["7 plots: 745.5 m², of which 374.85 m² is left for building."]
  expect unmet(tab) == [
    "No land is left over",
    "Row: 0.3 × 15 m is left over. Add a part, or give one a share of the rest.",
  ]
}

test "the last copy takes the odd centimetres where the room isn't whole steps" {
  tab = opened(street([plot(:fixed(6.37)), plot(copies: 6)]))
  choose_step(tab, 25)
  expect widths_drawn(tab) == "637 725 725 725 725 725 738"
  expect figures_shown(tab)[0] == "7 of 7" and unmet(tab).is_empty()

  click_piece(tab, "Plot 1")
  enter(tab, "Width", "6.5")
  expect widths_drawn(tab) == "650 725 725 725 725 725 725" and unmet(tab).is_empty()
}

test "odd centimetres don't come between the entrance and its road" {
  var layout = Example.township.layout()
  layout.width = 156.03
  layout.entrance = Entrance { side: :east, offset: 15, width: 9 }
  tab = opened(layout)
  choose_step(tab, 10)
  expect figures_shown(tab)[..2] == ["73 of 73", "5,871 m²"] and unmet(tab).is_empty()
  expect widths_of(tab, 49, 54) == "1200 1200 1200 1200 1200 1203"
}

test "odd centimetres don't take away a corner plot's margin from its road" {
  tab = open_tab("/")
  choose_step(tab, 50)
  select(tab, "West wing")
  tab.click("Fixed width")
  enter(tab, "Width", "72.2")
  expect figures_shown(tab)[..2] == ["73 of 73", "5,879 m²"] and unmet(tab).is_empty()
  expect widths_of(tab, 1, 8) == "900 900 900 900 900 900 900 920"
  expect widths_of(tab, 49, 54) == "1150 1200 1200 1200 1200 1230"

  // It ends at 69.2 m, which is 3 m from Main Road.
  expect drawn(tab, "[data-name='Plot 8'] .building") == "6400 150 520 1050"
  click_piece(tab, "Plot 8")
  expect tab.texts(css(".details dd"))[3] == "5.2 × 10.5 m, 54.6 m²"
}

test "a cut's only share takes the odd centimetres, though a road follows it" {
  tab = opened(Layout {
    ..street(),
    length: 24.3,
    entrance: Entrance { side: :south, offset: 20, width: 9 },
    outline: numbered(across([lengthwise([plot(copies: 7)]), road(:fixed(9))])),
  })

  choose_step(tab, 50)
  expect figures_shown(tab)[0] == "7 of 7" and unmet(tab).is_empty()
  expect widths_drawn(tab) == "700 700 700 750 700 700 750"
  expect drawn(tab, "[data-name='Plot 1'] .plot") == "0 0 700 1530"
  expect schedule_totals(tab) == ["7 plots: 765 m², of which 388.8 m² is left for building."]
}

test "the eastmost share takes the odd centimetres, whichever a mirror puts there" {
  row = [plot(:fixed(6.37)), plot(), plot(:shares(2)), plot(:fixed(6.63))]
  tab = opened(Layout { ..street(row), width: 50.03 })
  choose_step(tab, 25)
  expect widths_drawn(tab) == "637 1225 2478 663"
  expect figures_shown(tab)[0] == "4 of 4" and unmet(tab).is_empty()
  select(tab, "Row")
  tab.click("Mirror")
  expect widths_drawn(tab) == "663 2450 1253 637"
  expect figures_shown(tab)[0] == "4 of 4" and unmet(tab).is_empty()
}

test "a share that's fixed gives up its odd centimetres, even if its last copy was picked" {
  tab = opened(Layout { ..street(), width: 50.03 })
  choose_step(tab, 50)
  expect widths_of(tab, 7, 7) == "753"
  click_piece(tab, "Plot 7")
  tab.click("Fixed width")
  expect tab.value("Width") == "7" and figures_shown(tab)[..2] == ["7 of 7", "367 m²"]
  expect unmet(tab) == [
    "No land is left over",
    "Row: 1.03 × 15 m is left over. Add a part, or give one a share of the rest.",
  ]
}

fn with_two_plots() -> BrowserTab {
  tab = opened(Layout { ..street([plot(), plot()]), width: 50.03 })
  choose_step(tab, 50)
  click_piece(tab, "Plot 2")
  tab
}

test "a last share that's split passes its odd centimetres on to its last half" {
  tab = with_two_plots()
  tab.click("Split lengthwise")
  expect widths_drawn(tab) == "2500 1250 1253"
  expect figures_shown(tab)[..2] == ["3 of 3", "462 m²"] and unmet(tab).is_empty()
}

test "a last share that's dragged leaves its odd centimetres to the share before it" {
  tab = with_two_plots()
  tab.point_at(css("#plan"), 2500.0, 750.0)
  tab.pointer_down()
  tab.point_at(css("#plan"), 2000.0, 750.0)
  tab.pointer_up()
  expect widths_drawn(tab) == "2003 3000" and unmet(tab).is_empty()
}

test "a share that has no room is fixed at 9 m" {
  tab = opened(street([plot(name: "Squeezed"), plot(:fixed(50))]))
  expect unmet(tab) == ["Every cut fits", "Row: Its parts need 0.01 m more than it has."]
  select(tab, "Squeezed")
  expect tab.texts(css(".inspector .size")) == ["No room"]
  tab.click("Fixed width")
  expect tab.value("Width") == "9"
  expect unmet(tab) == ["Every cut fits", "Row: Its parts need 9 m more than it has."]
}

test "a share that's too narrow for a step is reported, with what its cut needs" {
  tab = opened(street([plot(), plot(:fixed(49.7))]))
  expect widths_drawn(tab) == "30 4970"
  choose_step(tab, 50)
  expect drawn(tab, ".unassigned") == "0 0 5000 1500"
  expect unmet(tab) == ["Every cut fits", "Row: Its parts need 0.2 m more than it has."]
}

test "the step carries over to an example, and the sheet gives it if it's above 1 cm" {
  tab = opened(street())
  heading = "A trial layout, and not a sanctioned plan. "
    + "Margins are 3 m in front, 1.5 m behind and 1 m at each side."
  tab.click("Sheet")
  expect tab.texts(css("dialog hgroup p")) == [heading]
  tab.click("Close")

  choose_step(tab, 50)
  start_from(tab, "A main road with cross streets")
  expect step_shown(tab) == "50" and figures_shown(tab)[..2] == ["73 of 73", "5,871 m²"]
  tab.click("Sheet")
  expect tab.texts(css("dialog hgroup p")) == ["{heading} The setting-out step is 50 cm."]
  tab.set_printing(true)
  expect tab.texts(css("dialog td:nth-child(2)"))[60..67]
    == ["15 × 9.5", "15 × 10", "15 × 10", "15 × 9.5", "15 × 10", "15 × 10", "15 × 10"]
}

test "the schedule, the CSV and the selection have the stepped widths" {
  tab = opened(street())
  choose_step(tab, 50)
  tab.click(role(:tab, "Schedule"))
  expect tab.texts(css(".schedule td"))[15..20] == ["4", "7.5 × 15", "112.50", "7.50", "57.75"]
  tab.click("Download CSV")
  expect tab.downloads()[0].text().lines()[4] == "4,7.50,15.00,112.50,7.50,South,57.75,Passes"
  select(tab, "Plot")
  expect tab.texts(css(".inspector .size")) == ["7 × 15 m"]
}

test "a trial keeps its step, and is judged by it" {
  tab = opened(street())
  choose_step(tab, 10)
  enter(tab, "Frontage", "7.1")
  tab.click(role(:tab, "Trials"))
  tab.click(keep_as_trial)
  choose_step(tab, 50)
  tab.reload()
  expect step_shown(tab) == "50"
  tab.click(role(:tab, "Trials"))
  expect tab.texts(css(".trial p"))[0] == "7 of 7 plots pass (+5)"
  tab.click("Open trial 1")
  expect step_shown(tab) == "10"
}

test "a file keeps its step, has 1 cm if it gives none, and is refused for any other" {
  first = opened(street())
  choose_step(first, 5)
  first.click("Save")
  saved = first.downloads()[0].text()
  second = open_tab("/", browser: "another")
  open_file(second, saved)
  expect step_shown(second) == "5" and widths_drawn(second) == "710 715 715 715 715 715 715"

  open_file(second, saved.replace(`"step_cm": 5`, `"step_cm": ` + each("0", "7", "-5", "2.5")))
  expect second.is_visible("That file isn't a layout that this page can read.")
  expect step_shown(second) == "5" and widths_drawn(second) == "710 715 715 715 715 715 715"

  open_file(second, saved.replace(",\n    \"step_cm\": 5", ""))
  expect step_shown(second) == "1" and widths_drawn(second) == "714 714 714 715 714 714 715"
}
