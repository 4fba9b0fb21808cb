// Keeping trials, and opening layouts, when the browser has no room for another trial.
import test_tabs { BrowserTab, css, open_tab, role, wait }
import ./driving {
  enter, fill_storage, keep_as_trial, make_room, open_file, select, start_from, stored_text,
}
import ./rules/helpers { one_street }
import ./rules/layout { as_json }

with test_tabs

const not_kept = "This layout couldn't be kept as a trial. The browser's storage may be full."
const question = "“My work” can't be kept"

fn with_my_work() -> BrowserTab {
  tab = open_tab("/")
  select(tab, "Main Road")
  enter(tab, "Width", "14")
  enter(tab, "Title of the layout", "My work")
  tab.click(role(:tab, "Trials"))
  fill_storage(tab)
  tab
}

fn title(tab: BrowserTab) -> Text { tab.value(css(".title")) }

fn trials_listed(tab: BrowserTab) -> List<Text> { tab.texts(css(".trial h3")) }

test "a trial that can't be stored isn't shown as kept, and can be kept once there's room" {
  tab = with_my_work()
  tab.click(keep_as_trial)
  expect trials_listed(tab).is_empty() and tab.is_visible(not_kept)
  make_room(tab)
  tab.click(keep_as_trial)
  expect trials_listed(tab) == ["1. My work"] and tab.is_disabled("This layout is kept")
}

test "the page asks before an example replaces work that can't be kept" {
  tab = with_my_work()
  start_from(tab, "An uncut site")
  expect title(tab) == "My work" and tab.is_visible(question)
  tab.click("Cancel")
  tab.reload()
  select(tab, "Main Road")
  expect title(tab) == "My work" and tab.value("Width") == "14"

  start_from(tab, "An uncut site")
  tab.click("Open anyway")
  tab.click(role(:tab, "Trials"))
  expect title(tab) == "New layout" and trials_listed(tab).is_empty()
  tab.reload()
  expect title(tab) == "New layout"
}

test "the question has a name for work that has no title" {
  tab = open_tab("/")
  enter(tab, "Title of the layout", "")
  fill_storage(tab)
  start_from(tab, "An uncut site")
  expect tab.is_visible("“Untitled layout” can't be kept")
}

test "with room in storage, the page asks nothing and keeps the work" {
  tab = with_my_work()
  make_room(tab)
  start_from(tab, "An uncut site")
  expect not tab.is_visible(question)
  expect title(tab) == "New layout" and trials_listed(tab) == ["1. My work"]
}

test "a file and a trial are asked about too, and Cancel or Escape changes nothing" {
  set_time_limit(120s)
  tab = open_tab("/")
  open_file(tab, as_json(one_street()))
  tab.click(role(:tab, "Trials"))
  tab.click(keep_as_trial)
  start_from(tab, "A ring road round a park")
  enter(tab, "Title of the layout", "My work")
  select(tab, "Ring")
  fill_storage(tab)
  wait(20s)
  before = (tab.screen(), tab.stored(:local, "layout"), tab.stored(:local, "trials"))

  if each(true, false) { open_file(tab, as_json(one_street())) } else { tab.click("Open trial 1") }
  expect tab.is_visible(question)
  if each(true, false) { tab.click("Cancel") } else { tab.press("escape") }
  expect (tab.screen(), tab.stored(:local, "layout"), tab.stored(:local, "trials")) == before
  tab.click("Undo")
  expect title(tab) == "Maidan Enclave"
}

test "the work can be saved as a file, and the other layout then waits to be opened" {
  tab = with_my_work()
  start_from(tab, "An uncut site")
  tab.click("Save as a file")
  file = tab.downloads()[0]
  expect file.name == "My work.json" and title(tab) == "My work"
  tab.click("Open anyway")
  expect title(tab) == "New layout"
  open_file(tab, file.text())
  select(tab, "Main Road")
  expect title(tab) == "My work" and tab.value("Width") == "14"
}

test "a trial that can't be put back isn't listed, and is offered again" {
  tab = with_my_work()
  make_room(tab)
  tab.click(keep_as_trial)
  tab.click("Delete trial 1")
  fill_storage(tab)
  tab.click("Put it back")
  wait(1m)
  expect trials_listed(tab).is_empty()
  make_room(tab)
  tab.click("Try again")
  expect trials_listed(tab) == ["1. My work"]
}

test "a trial that the browser won't delete is still listed" {
  tab = open_tab("/")
  tab.click(role(:tab, "Trials"))
  tab.click(keep_as_trial)
  tab.set_storage_full(true)
  tab.click("Delete trial 1")
  expect trials_listed(tab) == ["1. Gulmohar Nagar"]
    and tab.is_visible("Trial 1 couldn't be deleted.")
}

test "another tab's change withdraws the question, which was about older work" {
  (tab, other) = (with_my_work(), open_tab("/"))
  start_from(tab, "An uncut site")
  expect tab.is_visible(question)
  enter(other, "Title of the layout", "Ours")
  expect not tab.is_visible("Open anyway") and title(tab) == "Ours"
}

test "a tab that has failed to save still asks about what another tab saves" {
  tab = open_tab("/")
  start_from(tab, "An uncut site")
  fill_storage(tab)
  start_from(tab, "A ring road round a park")
  other = open_tab("/")
  enter(other, "Title of the layout", "My work")
  expect title(tab) == "Maidan Enclave"

  start_from(tab, "An uncut site")
  expect tab.is_visible(question)
  tab.click("Save as a file")
  tab.click("Cancel")
  tab.reload()
  expect title(tab) == "My work" and tab.downloads()[0].name == "My work.json"
}

test "an example isn't saved over text that can't be read, if there's no room to set that aside" {
  tab = with_my_work()
  damaged = stored_text(tab).replace(`"park"`, `"pond"`)
  tab.store(:local, "layout", damaged)
  tab.reload()
  start_from(tab, "An uncut site")
  expect ["layout", "layout.unread"].any(key => tab.stored(:local, key) == damaged)
}
