// Typing that isn't entered yet, when something takes its field away. undo_keys.tests has Ctrl+Z.
import test_tabs { BrowserTab, open_tab, role }
import ./driving { drawn, rows, select, stored_text }

with test_tabs

type Interruption = duplicate | resize | reload

// A field of each kind, what to type there, and how that looks once it's saved.
table Entry | label: Str            | typed: Str     | saved_as: Str {
  title     | "Title of the layout" | "Shanti Nagar" | `"title":"Shanti Nagar"`
  part_name | "Name"                | "Gandhi Marg"  | `"name":"Gandhi Marg"`
  width     | "Width"               | "13.25"        | `"fixed":13.25`
  rule      | "Plot area"           | "81"           | `"plot_area":81`
}

fn interrupt(tab: BrowserTab, how: Interruption, is_wide: Bool) {
  match how {
    :duplicate => tab.press("ctrl+d")
    :resize => if is_wide { tab.resize(800, 1280) } else { tab.resize(1280, 800) }
    :reload => tab.reload()
  }
}

test "whatever takes a field away, what was typed there is saved first" {
  set_time_limit(240s)
  (entry, how, is_wide) = (each(Entry.all), each(Interruption.all), each(true, false))

  // Only a resize depends on how the page is laid out.
  if not is_wide and how != :resize { return }
  tab = open_tab("/")
  if not is_wide { tab.resize(800, 1280) }
  select(tab, "Main Road")
  if entry == :rule { tab.click(role(:tab, "Site and rules")) }
  tab.type(entry.label, entry.typed)
  interrupt(tab, how, is_wide)
  expect stored_text(tab).contains(entry.saved_as)
}

test "a title that's being typed isn't lost to a reload" {
  tab = open_tab("/")
  tab.type("Title of the layout", "Shanti Nagar")
  tab.reload()
  expect tab.value("Title of the layout") == "Shanti Nagar"
}

test "an entry that's left unfinished goes to its own part, and not to the next one clicked" {
  tab = open_tab("/")
  select(tab, "Main Road")
  tab.type("Width", "20")
  select(tab, "North Street")
  expect tab.value("Width") == "9"
  expect drawn(tab, "[data-name='Main Road'] .road") == "6800 0 2000 11700"
}

test "a name that's being typed isn't lost to the key that duplicates" {
  tab = open_tab("/")
  select(tab, "Main Road")
  tab.type("Name", "Gandhi Marg")
  tab.press("ctrl+d")
  expect rows(tab)[3..5] == ["Gandhi Marg", "Gandhi Marg"]
}

test "a width that's being typed isn't lost when a tablet is turned upright" {
  tab = open_tab("/")
  select(tab, "Main Road")
  tab.type("Width", "20")
  tab.resize(800, 1280)
  expect drawn(tab, "[data-name='Main Road'] .road") == "6800 0 2000 11700"
}
