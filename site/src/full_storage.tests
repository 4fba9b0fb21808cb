// Keeping trials, and opening layouts, when the browser has no room for another trial.
import test_tabs { BrowserTab, css, open_tab, role }
import ./driving { enter, fill_storage, make_room, select, start_from }

with test_tabs

const keep = "Keep this layout as a trial"
const not_kept = "This layout couldn't be kept as a trial. The browser's storage may be full."
const question = "“My work” can't be kept"

fn with_my_work() -> BrowserTab {
  tab = open_tab("/")
  select(tab, "Main Road")
  enter(tab, "Width", "14")
  enter(tab, "Title of the layout", "My work")
  tab.click(role(:tab, "Trials"))
  fill_storage(tab)
  tab
}

fn title(tab: BrowserTab) -> Text { tab.value(css(".title")) }

fn trials_listed(tab: BrowserTab) -> List<Text> { tab.texts(css(".trial h3")) }

test "a trial that can't be stored isn't shown as kept, and can be kept once there's room" {
  tab = with_my_work()
  tab.click(keep)
  expect trials_listed(tab).is_empty() and tab.is_visible(not_kept)
  make_room(tab)
  tab.click(keep)
  expect trials_listed(tab) == ["1. My work"] and tab.is_disabled("This layout is kept")
}

test "the page asks before an example replaces work that can't be kept" {
  tab = with_my_work()
  start_from(tab, "An uncut site")
  expect title(tab) == "My work" and tab.is_visible(question)
  tab.click("Cancel")
  tab.reload()
  select(tab, "Main Road")
  expect title(tab) == "My work" and tab.value("Width") == "14"

  start_from(tab, "An uncut site")
  tab.click("Open anyway")
  tab.click(role(:tab, "Trials"))
  expect title(tab) == "New layout" and trials_listed(tab).is_empty()
  tab.reload()
  expect title(tab) == "New layout"
}

test "with room in storage, the page asks nothing and keeps the work" {
  tab = with_my_work()
  make_room(tab)
  start_from(tab, "An uncut site")
  expect not tab.is_visible(question)
  expect title(tab) == "New layout" and trials_listed(tab) == ["1. My work"]
}
