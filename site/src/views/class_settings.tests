import test_tabs { BrowserTab, css, open_tab, role }
import ../driving {
  add_class, enter, figures_shown, open_file, opened, start_from, stored_layout, stored_text, unmet,
}
import ../rules/classes { PlotRules }
import ../rules/helpers { colony, ews }
import ../rules/layout { as_json }
import ../rules/margins { Margins }

with test_tabs

fn open_colony() -> BrowserTab {
  tab = opened(colony())
  tab.click(role(:tab, "Site and rules"))
  tab
}

test "each of a class's fields sets its own figure, of its own class, as one undo" {
  set_time_limit(120s)
  tab = open_colony()
  add_class(tab, "HIG")
  expect tab.value("Name of a new class") == "" and tab.value("HIG greatest area") == ""
  entries = [
    ("frontage", "12"), ("least area", "200"), ("greatest area", "400"), ("building width", "7"),
    ("road width", "15"), ("front margin", "4.5"), ("rear margin", "2.5"), ("side margin", "2"),
    ("required share", "12.5"),
  ]
  for (field, entry) in entries { enter(tab, "HIG {field}", entry) }

  tab.type("HIG share of", "Area of plots")
  expect entries.all(((field, entry)) => tab.value("HIG {field}") == entry)

  rules = PlotRules {
    frontage: 12,
    plot_area: 200,
    greatest_area: 400,
    building_width: 7,
    road_width: 15,
    margins: Margins { front: 4.5, rear: 2.5, side: 2 },
  }

  var expected = colony()
  expected.requirements.classes = [
    ews,
    PlotClass { id: 2, name: "HIG", rules, share: 12.5, share_by: :area },
  ]
  expect stored_layout(tab) == expected
  for _ in 0..11 { tab.click("Undo") }
  expect stored_layout(tab) == colony()
}

test "a new class copies the general figures but doesn't follow them, and each has its stored form" {
  tab = open_tab("/")
  tab.click(role(:tab, "Site and rules"))
  enter(tab, "Frontage", "8")
  enter(tab, "Side margin", "2")
  add_class(tab, "LIG")
  enter(tab, "Frontage", "10")
  enter(tab, "Side margin", "1")
  expect tab.value("LIG frontage") == "8" and tab.value("LIG side margin") == "2"
  expect figures_shown(tab)[..2] == ["26 of 73", "2,348 m²"]
  expect stored_text(tab).cut_text(`"requirements":`).1
    == `{"frontage":10.00,"plot_area":72,"building_width":4.00,`
      + `"margins":{"front":3.00,"rear":1.50,"side":1.00},`
      + `"open_space":10.0,"park_width":10.00,"road_width":9.00,"junction":4.50,`
      + `"classes":[{"id":1,"name":"LIG","rules":{"frontage":8.00,"plot_area":72,`
      + `"building_width":4.00,"road_width":9.00,"margins":{"front":3.00,"rear":1.50,"side":2.00}},`
      + `"share":0.0,"share_by":"number"}],"step_cm":1}}`
}

test "a plot may have just the greatest area, and a blank sets none" {
  tab = open_colony()
  enter(tab, "EWS greatest area", "36")
  expect figures_shown(tab)[0] == "28 of 28"
  enter(tab, "EWS greatest area", "35")
  expect figures_shown(tab)[0] == "8 of 28"
  expect unmet(tab) == [
    "Plots have an area that their class allows",
    "EWS has at least 20.0% of the plots, by number",
    "It has 0 plots that pass, and needs 6.",
  ]
  tab.click(role(:tab, "Schedule"))
  expect tab.is_visible("Another 500.5 m² on failing plots is left out.")
  tab.click(role(:tab, "Site and rules"))
  enter(tab, "EWS greatest area", "")
  expect figures_shown(tab)[0] == "28 of 28"
}

const below_least = "A class's greatest area can't be below its least."
const taken = "That name is taken. A class can't have another's name, or be called General."

test "an entry that's refused is explained, and changes nothing" {
  set_time_limit(120s)
  (field, entry, left, notice) = each(
    ("EWS greatest area", "29", "50", below_least),
    ("EWS least area", "51", "30", below_least),
    (
      "EWS greatest area",
      "40x",
      "50",
      "EWS greatest area: enter a whole number up to 100,000, or nothing.",
    ),
    ("Name of a new class", " ews", " ews", taken),
    ("Name of a new class", "general", "general", taken),
    ("Name of EWS", " ", "EWS", "A class's name has 1 to 20 characters."),
  )
  tab = open_colony()
  enter(tab, field, entry)
  expect tab.is_visible(notice) and tab.value(field) == left and stored_layout(tab) == colony()
}

test "a seventh class isn't offered" {
  tab = open_colony()
  for name in ["A", "B", "C", "D", "E"] { add_class(tab, name) }
  expect tab.count(css(".class-fields")) == 6 and not tab.is_visible("Add a class")
  tab.click("Delete C")
  expect tab.is_visible("Add a class")
}

test "classes carry over to an example, and stay with a trial" {
  tab = open_colony()
  start_from(tab, "An uncut site")
  expect tab.value("EWS road width") == "6"
  tab.click("Delete EWS")
  tab.click(role(:tab, "Trials"))
  expect tab.is_visible("Meets its requirements")
  tab.click("Open trial 1")
  expect stored_layout(tab) == colony()
}

test "a file that gives a plot an unknown class is refused" {
  tab = open_colony()
  open_file(tab, as_json(colony()).replace(`"class":1`, `"class":2`))
  expect tab.is_visible("That file isn't a layout that this page can read.")
  expect stored_layout(tab) == colony()
}
