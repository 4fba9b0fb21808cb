// Opening an example, a file or a trial, and what becomes of the work that it replaces.
import json
import random
import test_tabs { BrowserTab, css, open_tab, role, wait }
import ./driving {
  enter, figures_shown, fill_storage, keep_as_trial, make_room, open_file, select, start_from,
  stored_layout, stored_text, title, trials_listed, with_my_work,
}
import ./rules/examples { Example }
import ./rules/helpers { one_street }
import ./rules/layout { Layout, as_json }
import ./rules/requirements { Requirements }
import ./trials { Trial }

with test_tabs

test "the requirements carry over to an example" {
  tab = open_tab("/")
  tab.click(role(:tab, "Site and rules"))
  enter(tab, "Frontage", "7.5")
  start_from(tab, "An uncut site")
  expect tab.value("Frontage") == "7.5" and tab.value("West to east") == "90"
}

test "a layout that an example replaces can be had back after a reload" {
  tab = open_tab("/")
  select(tab, "West wing")
  tab.click("Turn")
  start_from(tab, "An uncut site")
  expect tab.is_visible("The layout that was open is kept as trial 1.")
  tab.reload()
  tab.click(role(:tab, "Trials"))
  expect tab.texts(css(".trial h3")) == ["1. Gulmohar Nagar"]
  tab.click("Open trial 1")
  expect figures_shown(tab)[0] == "25 of 73"
}

test "looking through the examples keeps none of them, until their requirements would be lost" {
  tab = open_tab("/")
  tab.click(role(:tab, "Site and rules"))
  enter(tab, "Frontage", "7.5")
  start_from(tab, "A ring road round a park")
  start_from(tab, "An uncut site")
  tab.click(role(:tab, "Trials"))
  expect tab.count(css(".trial")) == 0
  open_file(tab, as_json(one_street()))
  expect tab.texts(css(".trial h3")) == ["1. New layout"]
}

const about_my_work = "“My work” can't be kept"

test "the page asks before an example replaces work that can't be kept" {
  tab = with_my_work()
  start_from(tab, "An uncut site")
  expect title(tab) == "My work" and tab.is_visible(about_my_work)
  tab.click("Cancel")
  tab.reload()
  select(tab, "Main Road")
  expect title(tab) == "My work" and tab.value("Width") == "14"

  start_from(tab, "An uncut site")
  tab.click("Open anyway")
  tab.click(role(:tab, "Trials"))
  expect title(tab) == "New layout" and trials_listed(tab).is_empty()
  tab.reload()
  expect title(tab) == "New layout"
}

test "the question has a name for work that has no title" {
  tab = open_tab("/")
  enter(tab, "Title of the layout", "")
  fill_storage(tab)
  start_from(tab, "An uncut site")
  expect tab.is_visible("“Untitled layout” can't be kept")
}

test "with room in storage, the page asks nothing and keeps the work" {
  tab = with_my_work()
  make_room(tab)
  start_from(tab, "An uncut site")
  expect not tab.is_visible(about_my_work)
  expect title(tab) == "New layout" and trials_listed(tab) == ["1. My work"]
}

test "a file and a trial are asked about too, and Cancel or Escape changes nothing" {
  set_time_limit(120s)
  tab = open_tab("/")
  open_file(tab, as_json(one_street()))
  tab.click(role(:tab, "Trials"))
  tab.click(keep_as_trial)
  start_from(tab, "A ring road round a park")
  enter(tab, "Title of the layout", "My work")
  select(tab, "Ring")
  fill_storage(tab)
  wait(20s)
  before = (tab.screen(), tab.stored(:local, "layout"), tab.stored(:local, "trials"))

  if each(true, false) { open_file(tab, as_json(one_street())) } else { tab.click("Open trial 1") }
  expect tab.is_visible(about_my_work)
  if each(true, false) { tab.click("Cancel") } else { tab.press("escape") }
  expect (tab.screen(), tab.stored(:local, "layout"), tab.stored(:local, "trials")) == before
  tab.click("Undo")
  expect title(tab) == "Maidan Enclave"
}

test "the work can be saved as a file, and the other layout then waits to be opened" {
  tab = with_my_work()
  start_from(tab, "An uncut site")
  tab.click("Save as a file")
  file = tab.downloads()[0]
  expect file.name == "My work.json" and title(tab) == "My work"
  tab.click("Open anyway")
  expect title(tab) == "New layout"
  open_file(tab, file.text())
  select(tab, "Main Road")
  expect title(tab) == "My work" and tab.value("Width") == "14"
}

test "another tab's change withdraws the question, which was about older work" {
  (tab, other) = (with_my_work(), open_tab("/"))
  start_from(tab, "An uncut site")
  expect tab.is_visible(about_my_work)
  enter(other, "Title of the layout", "Ours")
  expect not tab.is_visible("Open anyway") and title(tab) == "Ours"
}

test "a tab that has failed to save still asks about what another tab saves" {
  tab = open_tab("/")
  start_from(tab, "An uncut site")
  fill_storage(tab)
  start_from(tab, "A ring road round a park")
  other = open_tab("/")
  enter(other, "Title of the layout", "My work")
  expect title(tab) == "Maidan Enclave"

  start_from(tab, "An uncut site")
  expect tab.is_visible(about_my_work)
  tab.click("Save as a file")
  tab.click("Cancel")
  tab.reload()
  expect title(tab) == "My work" and tab.downloads()[0].name == "My work.json"
}

test "this tab's work and another's are asked about in turn, and a double click answers only one" {
  tab = with_my_work()
  theirs = stored_text(tab).replace("My work", "Ours")

  // The layout soon outgrows the room that's left, and is then no longer saved.
  for _ in 0..8 { tab.click("Add a park") }
  tab.store(:local, "layout", theirs)
  start_from(tab, "An uncut site")
  expect tab.is_visible(about_my_work)
  tab.double_click("Open anyway")
  expect tab.is_visible("“Ours” can't be kept") and tab.is_focused("Cancel")

  (answer, left) = each(("Cancel", "My work"), ("Open anyway", "New layout"))
  tab.click(answer)
  expect title(tab) == left and tab.count(css("dialog")) == 0
}

fn stored_trials(tab: BrowserTab) -> List<Layout> {
  text = tab.stored(:local, "trials") else return []
  json.parse(text).at("trials").decode<List<Trial>>().map(trial => trial.layout)
}

// Whether a planner who reloaded now could get this layout back without entering any of it again.
fn can_be_had_back(lost: Layout, tab: BrowserTab) -> Bool {
  stored = stored_trials(tab) + [stored_layout(tab)]
  rules = stored.map(it => it.requirements) + [Requirements {}]
  examples = Example.all.map(it => Layout { ..it.layout(), requirements: lost.requirements })
  stored.has(lost) or (examples.has(lost) and rules.has(lost.requirements))
}

fn change_something(tab: BrowserTab, choice: Int, number: Int) {
  tab.click(role(:tab, "Site and rules"))
  match choice {
    0 => enter(tab, "Title of the layout", "Idea {number}")
    1 => enter(tab, "Plot area", "{100 + number}")
    2 => enter(tab, "West to east", "{200 + number}")
    3 => {
      select(tab, "Whole site")
      tab.click("Add a park")
    }
    else => {}
  }
}

fn open_something(tab: BrowserTab, choice: Int, number: Int) {
  tab.click(role(:tab, "Trials"))
  another = stored_trials(tab).find_where(it => it != stored_layout(tab))
  match (choice, another) {
    (0, _) => open_file(tab, as_json(Layout { ..one_street(), title: "File {number}" }))
    (1, some(index)) if tab.is_enabled("Open trial {index + 1}") =>
      tab.click("Open trial {index + 1}")
    else => start_from(tab, Example.all[number % Example.all.size].label)
  }
}

test "whatever is opened, in either of two tabs, the work that it replaces outlasts a reload" {
  set_time_limit(180s)
  var rng = random.new(each(0..4))
  tabs = [open_tab("/"), open_tab("/")]
  for number in 0..8 {
    change_something(tabs[rng.below(2)], rng.below(6), number)
    before = stored_layout(tabs[0])
    open_something(tabs[rng.below(2)], rng.below(4), number)
    expect can_be_had_back(before, tabs[0])

    stored = stored_trials(tabs[0])
    expect stored.all(it => stored.count(other => other == it) == 1)

    // A notice covers the lowest trial until it fades.
    wait(10s)
  }
}

// Gives each question that's asked the same answer, and returns whether there was one.
fn answer_with(tab: BrowserTab, answer: Str) -> Bool {
  was_asked = tab.is_visible(answer)
  while tab.is_visible(answer) { tab.click(answer) }
  was_asked
}

test "as storage fills and empties, just what's stored is listed, and work is lost only by choice" {
  set_time_limit(240s)
  var rng = random.new(each(0..4)), given_up = List<Layout>()
  tabs = [open_tab("/"), open_tab("/")]
  for number in 0..8 {
    change_something(tabs[rng.below(2)], rng.below(3), number)
    has_room = rng.chance(0.3)
    if has_room { make_room(tabs[0]) } else { fill_storage(tabs[0]) }

    (before, trials_before) = (stored_layout(tabs[0]), stored_trials(tabs[0]))
    (tab, answer) = (tabs[rng.below(2)], if rng.chance(0.5) { "Cancel" } else { "Open anyway" })
    open_something(tab, rng.below(4), number)
    if answer_with(tab, answer) {
      expect not has_room and stored_trials(tab) == trials_before
      if answer == "Cancel" { expect stored_layout(tab) == before } else { given_up.push(before) }
    }

    expect can_be_had_back(before, tab) or given_up.has(before)
    for each_tab in tabs {
      each_tab.click(role(:tab, "Trials"))
      expect each_tab.texts(css(".trial h3")).reversed()
        == List.filled_by(stored_trials(tab).size, at => "{at + 1}. {stored_trials(tab)[at].title}")
    }

    wait(10s)
  }
}
