import test_tabs { css, open_tab, role }
import ./driving {
  choose_step, enter, figures_shown, keep_as_trial, open_file, select, start_from, step_shown,
  stored_text,
}

with test_tabs

test "a layout is still there after a reload" {
  tab = open_tab("/")
  select(tab, "West wing")
  tab.click("Turn")
  enter(tab, "Title of the layout", "Turned")
  tab.reload()
  expect figures_shown(tab)[0] == "25 of 73" and tab.value("Title of the layout") == "Turned"
}

test "the deepest outline can be read back" {
  tab = open_tab("/")
  start_from(tab, "An uncut site")
  tab.click("Add a plot")
  for _ in 2..12 {
    // The plot is soon too thin for a pointer.
    tab.fire_event(css("#plan [data-name='Plot 1']"), "click")
    tab.click("Split lengthwise")
  }

  tab.reload()
  expect figures_shown(tab)[0] == "0 of 11"
}

test "a second tab follows the first, and can't undo over its work" {
  (first, second) = (open_tab("/"), open_tab("/"))
  select(second, "Main Road")
  enter(second, "Width", "14")
  expect second.count(css(".change span")) == 1
  select(first, "West wing")
  first.click("Turn")
  expect figures_shown(second)[0] == "25 of 73" and second.is_disabled("Undo")
  expect second.count(css(".change span")) == 0
}

test "work goes on when the browser's storage is full" {
  tab = open_tab("/")
  tab.set_storage_full(true)
  select(tab, "West wing")
  tab.click("Turn")
  expect figures_shown(tab)[0] == "25 of 73"
}

test "a saved file opens as it was, and opening it can be undone" {
  tab = open_tab("/")
  tab.click("Save")
  file = tab.downloads()[0]
  expect file.name == "Gulmohar Nagar.json"
  start_from(tab, "A ring road round a park")
  open_file(tab, file.text())
  expect figures_shown(tab) == ["73 of 73", "5,871 m²", "11.3%", "28.8%"]
  tab.click("Undo")
  expect figures_shown(tab)[0] == "44 of 44"
}

test "the files of a layout that has no title are called Layout" {
  tab = open_tab("/")
  enter(tab, "Title of the layout", "")
  tab.click("Save")
  tab.click(role(:tab, "Schedule"))
  tab.click("Download CSV")
  expect tab.downloads().map(file => file.name) == ["Layout.json", "Layout.csv"]
}

test "a file that's damaged, repeats an id or is too large is refused" {
  tab = open_tab("/")
  tab.click("Save")
  good = tab.downloads()[0].text()
  open_file(
    tab,
    each(
      good[..200],
      good.replace(`"id": 2,`, `"id": 1,`),
      good.replace(`"copies": 8`, `"copies": 200`).replace(`"copies": 3`, `"copies": 9`),
    ),
  )
  expect tab.is_visible("That file isn't a layout that this page can read.")
  expect tab.is_disabled("Undo")
}

test "the requirements carry over to an example" {
  tab = open_tab("/")
  tab.click(role(:tab, "Site and rules"))
  enter(tab, "Frontage", "7.5")
  start_from(tab, "An uncut site")
  expect tab.value("Frontage") == "7.5" and tab.value("West to east") == "90"
}

test "a title that's being typed isn't lost to a reload" {
  tab = open_tab("/")
  tab.type("Title of the layout", "Shanti Nagar")
  tab.reload()
  expect tab.value("Title of the layout") == "Shanti Nagar"
}

const unreadable_layout =
  "The layout that was saved in this browser can't be read, so this is an example."

const unreadable_trials = "The trials that were saved in this browser can't be read."

test "a saved layout that can't be read isn't passed off as the planner's own" {
  tab = open_tab("/")
  enter(tab, "Title of the layout", "Mine")
  tab.store(:local, "layout", stored_text(tab)[..300])
  tab.reload()
  expect tab.is_visible(unreadable_layout)
}

test "whatever's saved and can't be read is reported, and set aside at the next save" {
  set_time_limit(120s)
  (key, notice) = each(("layout", unreadable_layout), ("trials", unreadable_trials))
  tab = open_tab("/")
  enter(tab, "Title of the layout", "Mine")
  tab.click(role(:tab, "Trials"))
  tab.click(keep_as_trial)
  expect tab.stored_keys(:local).sorted() == ["layout", "trials"] and not tab.is_visible(notice)

  good = tab.stored(:local, key) else ""
  damaged =
    each(good[..300], good.replace(`"park"`, `"school"`), good.replace(`"id":2,`, `"id":1,`))
  tab.store(:local, key, damaged)
  tab.reload()
  expect tab.is_visible(notice)

  enter(tab, "Title of the layout", "Afresh")
  tab.click(role(:tab, "Trials"))
  tab.click(keep_as_trial)
  expect tab.stored(:local, "{key}.unread") == damaged
}

test "a file with a requirement that the page doesn't know is refused" {
  tab = open_tab("/")
  tab.click(role(:tab, "Site and rules"))
  enter(tab, "Frontage", "10")
  tab.click("Save")
  open_file(tab, tab.downloads()[0].text().replace(`"frontage"`, `"frontge"`))
  expect tab.value("Frontage") == "10"
  expect tab.is_visible("That file isn't a layout that this page can read.")
}

// As the page wrote it before there were classes.
const without_classes = `{"title":"Old","width":30.00,"length":24.00,`
  + `"entrance":{"side":"west","offset":15.00,"width":9.00},`
  + `"outline":{"id":1,"name":"","width":{"shares":1},"copies":1,"content":{"cut":{`
  + `"direction":"across","parts":[`
  + `{"id":2,"name":"","width":{"shares":1},"copies":1,"content":{"land":"plot"}},`
  + `{"id":3,"name":"","width":{"fixed":9.00},"copies":1,"content":{"land":"road"}}]}}},`
  + `"requirements":{"frontage":6.00,"plot_area":72,"building_width":4.00,`
  + `"margins":{"front":3.00,"rear":1.50,"side":1.00},`
  + `"open_space":10.0,"park_width":10.00,"road_width":9.00,"junction":4.50}}`

test "a file, a layout and a trial that were saved before there were classes still open" {
  tab = open_tab("/")
  choose_step(tab, 50)
  match each("file", "layout", "trial") {
    "file" => open_file(tab, without_classes)
    "layout" => {
      tab.store(:local, "layout", without_classes)
      tab.reload()
    }
    else => {
      tab.store(
        :local,
        "trials",
        `{"trials":[{"number":1,"layout":` + without_classes + `}],"last_number":1}`,
      )
      tab.reload()
      tab.click(role(:tab, "Trials"))
      tab.click("Open trial 1")
    }
  }

  expect figures_shown(tab)[..2] == ["1 of 1", "294 m²"]
  expect step_shown(tab) == "1"
}
