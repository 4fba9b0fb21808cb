// Saving a layout as a file, and opening one.
import test_tabs { open_tab, role }
import ./driving { enter, figures_shown, open_file, start_from }

with test_tabs

test "a saved file opens as it was, and opening it can be undone" {
  tab = open_tab("/")
  tab.click("Save")
  file = tab.downloads()[0]
  expect file.name == "Gulmohar Nagar.json"
  start_from(tab, "A ring road round a park")
  open_file(tab, file.text())
  expect figures_shown(tab) == ["73 of 73", "5,871 m²", "11.3%", "28.8%"]
  tab.click("Undo")
  expect figures_shown(tab)[0] == "44 of 44"
}

test "the files of a layout that has no title are called Layout" {
  tab = open_tab("/")
  enter(tab, "Title of the layout", "")
  tab.click("Save")
  tab.click(role(:tab, "Schedule"))
  tab.click("Download CSV")
  expect tab.downloads().map(file => file.name) == ["Layout.json", "Layout.csv"]
}

test "a file that's damaged, repeats an id or is too large is refused" {
  tab = open_tab("/")
  tab.click("Save")
  good = tab.downloads()[0].text()
  open_file(
    tab,
    each(
      good[..200],
      good.replace(`"id": 2,`, `"id": 1,`),
      good.replace(`"copies": 8`, `"copies": 200`).replace(`"copies": 3`, `"copies": 9`),
    ),
  )
  expect tab.is_visible("That file isn't a layout that this page can read.")
  expect tab.is_disabled("Undo")
}

test "a file with a requirement that the page doesn't know is refused" {
  tab = open_tab("/")
  tab.click(role(:tab, "Site and rules"))
  enter(tab, "Frontage", "10")
  tab.click("Save")
  open_file(tab, tab.downloads()[0].text().replace(`"frontage"`, `"frontge"`))
  expect tab.value("Frontage") == "10"
  expect tab.is_visible("That file isn't a layout that this page can read.")
}
