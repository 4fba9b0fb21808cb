// Ctrl+Z and Ctrl+Shift+Z, wherever the cursor is.
import random
import test_tabs { BrowserTab, css, open_tab, role }
import ./driving { add_class, drawn, enter, figures_shown, select, stored_text }

with test_tabs

test "the keys take back the latest change or typing, and never an entry in another field" {
  tab = open_tab("/")
  tab.click(role(:tab, "Site and rules"))
  enter(tab, "Frontage", "10")
  select(tab, "Main Road")
  tab.click("Width")
  for key in ["up", "enter", "ctrl+z"] { tab.press(key) }
  expect tab.value("Width") == "12" and tab.value("Frontage") == "10"
  expect figures_shown(tab)[..2] == ["26 of 73", "2,348 m²"]
  tab.press("ctrl+shift+z")
  expect tab.value("Width") == "13" and drawn(tab, ".selected") == "7150 0 1300 11700"

  tab.type("Width", "20")
  tab.press("ctrl+z")
  tab.click(role(:tab, "Checks"))
  expect tab.value("Width") == "13" and drawn(tab, ".selected") == "7150 0 1300 11700"

  before = stored_text(tab)
  select(tab, "East wing")
  tab.click("Mirror")
  expect stored_text(tab) != before
  tab.click("Name")
  tab.press("ctrl+z")
  expect stored_text(tab) == before
  tab.click(role(:tab, "Site and rules"))
  expect tab.value("Frontage") == "10"
}

test "an entry that's taken back in its own field takes its figures with it" {
  tab = open_tab("/")
  select(tab, "Main Road")
  enter(tab, "Width", "15")
  tab.press("ctrl+z")
  expect tab.value("Width") == "12" and figures_shown(tab)[1] == "5,871 m²"
}

// Every field that shows while Main Road is selected, and there's a class.
const fields: List<Text> = [
  "Title of the layout", "Name", "Width", "Copies", "West to east", "North to south",
  "From the west", "Entrance width", "Frontage", "Plot area", "Building width", "Front margin",
  "Rear margin", "Side margin", "Road width", "Junction width", "Open space", "Park width",
  "Name of EWS", "EWS frontage", "EWS least area", "EWS greatest area", "EWS building width",
  "EWS road width", "EWS front margin", "EWS rear margin", "EWS side margin", "EWS required share",
  "Name of a new class",
]

fn with_every_field() -> BrowserTab {
  tab = open_tab("/")
  select(tab, "Main Road")
  add_class(tab, "EWS")
  tab
}

test "in every field, Ctrl+Z takes back its typing first, and then the keys undo and redo" {
  set_time_limit(240s)
  tab = with_every_field()
  expect tab.count(css("input:not([type=file])")) == fields.size
  before = stored_text(tab)
  enter(tab, "Frontage", "7")
  after = stored_text(tab)
  for field in fields {
    entered = tab.value(field)
    tab.type(field, "5")
    tab.press("ctrl+z")
    expect tab.value(field) == entered and stored_text(tab) == after
    tab.press("ctrl+z")
    expect tab.value("Frontage") == "6" and stored_text(tab) == before
    tab.press("ctrl+shift+z")
    expect tab.value("Frontage") == "7" and stored_text(tab) == after and tab.is_focused(field)
  }
}

const some_fields: List<Text> = [
  "Title of the layout",
  "Name",
  "Width",
  "Frontage",
  "EWS least area",
]

fn state_of(tab: BrowserTab) -> (Text, List<Text>) {
  (stored_text(tab), some_fields.map(field => tab.value(field)))
}

test "through any entries and keys, the page goes back and forth by one change at a time" {
  set_time_limit(240s)
  var rng = random.new(each(0..3))
  tab = with_every_field()
  var states = List.filled(1, state_of(tab)), at = 0
  for number in 20..45 {
    field = some_fields[rng.below(some_fields.size)]
    match rng.below(6) {
      0 | 1 => {
        enter(tab, field, "{number}")
        states.truncate(at + 1)
        states.push(state_of(tab))
        at += 1
      }
      2 => {
        tab.type(field, "{number}")
        tab.press("ctrl+z")
      }
      3 | 4 if at > 0 => {
        tab.press_in(field, "ctrl+z")
        at -= 1
      }
      else => {
        tab.press_in(field, "ctrl+shift+z")
        at = min(at + 1, states.size - 1)
      }
    }

    expect state_of(tab) == states[at]
  }
}

test "where there's nothing for the keys to undo or redo, no field changes" {
  tab = open_tab("/")
  enter(tab, "Title of the layout", "Mine")
  match each("behind a dialog", "after another tab's change") {
    "behind a dialog" => tab.click("Sheet")
    else => {
      tab.store(:local, "layout", stored_text(tab).replace("Main Road", "Gandhi Marg"))
      tab.click(role(:tab, "Schedule"))
    }
  }

  for key in ["ctrl+z", "ctrl+y", "ctrl+z", "ctrl+shift+z"] {
    tab.press(key)
    expect tab.value(css(".title")) == "Mine"
  }
}

test "typing that leaves a number as it was is still typing, until it's entered or deleted" {
  (keys, is_typing) = each(
    ("end .", true),
    ("end . enter", false),
    ("end 5 backspace", false),
    ("end . tab shift+tab", false),
  )
  tab = open_tab("/")
  select(tab, "Main Road")
  enter(tab, "Width", "15")
  for key in keys.words() { tab.press(key) }
  tab.press("ctrl+z")
  expect tab.value("Width") == if is_typing { "15" } else { "12" }
}

test "typing that's taken back in another field leaves a new class's name alone" {
  tab = with_every_field()
  tab.type("Name of a new class", "LIG")
  tab.type("Frontage", "7")
  tab.press("ctrl+z")
  tab.click("Add a class")
  expect tab.value("Name of LIG") == "LIG" and tab.value("LIG frontage") == "6"
}

test "Ctrl+Shift+Z leaves typing alone, and a name that was taken back adds no class" {
  tab = with_every_field()
  tab.press("ctrl+z")
  tab.type("Name of a new class", "LIG")
  tab.click("Frontage")
  tab.press_in("Name of a new class", "ctrl+shift+z")
  expect tab.value("Name of a new class") == "LIG" and tab.count(css(".class-fields")) == 0
  tab.press("ctrl+z")
  tab.click("Add a class")
  expect tab.value("Name of a new class") == "" and tab.count(css(".class-fields")) == 0
}
