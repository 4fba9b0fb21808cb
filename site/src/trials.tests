import random
import test_tabs { BrowserTab, css, open_tab, role, wait }
import ./driving { enter, fill_storage, make_room, open_file, select, start_from, stored_layout }
import ./rules/examples { Example }
import ./rules/helpers { one_street }
import ./rules/requirements { Requirements }

with test_tabs

fn stored_trials(tab: BrowserTab) -> List<Layout> {
  json.decode<Kept>(tab.stored(:local, "trials") else "\{\}").trials.map(trial => trial.layout)
}

// Whether a planner who reloaded now could get this layout back without entering any of it again.
fn can_be_had_back(lost: Layout, tab: BrowserTab) -> Bool {
  stored = stored_trials(tab) + [stored_layout(tab)]
  rules = stored.map(it => it.requirements) + [Requirements {}]
  examples = Example.all.map(it => Layout { ..it.layout(), requirements: lost.requirements })
  stored.has(lost) or (examples.has(lost) and rules.has(lost.requirements))
}

fn change_something(tab: BrowserTab, choice: Int, number: Int) {
  tab.click(role(:tab, "Site and rules"))
  match choice {
    0 => enter(tab, "Title of the layout", "Idea {number}")
    1 => enter(tab, "Plot area", "{100 + number}")
    2 => enter(tab, "West to east", "{200 + number}")
    3 => {
      select(tab, "Whole site")
      tab.click("Add a park")
    }
    else => {}
  }
}

fn open_something(tab: BrowserTab, choice: Int, number: Int) {
  tab.click(role(:tab, "Trials"))
  another = stored_trials(tab).find_where(it => it != stored_layout(tab))
  match (choice, another) {
    (0, _) => open_file(tab, layout.as_json(Layout { ..one_street(), title: "File {number}" }))
    (1, some(index)) if tab.is_enabled("Open trial {index + 1}") =>
      tab.click("Open trial {index + 1}")
    else => start_from(tab, Example.all[number % Example.all.size].label)
  }
}

test "whatever is opened, in either of two tabs, the work that it replaces outlasts a reload" {
  set_time_limit(180s)
  var rng = random.new(each(0..4))
  tabs = [open_tab("/"), open_tab("/")]
  for number in 0..8 {
    change_something(tabs[rng.below(2)], rng.below(6), number)
    before = stored_layout(tabs[0])
    open_something(tabs[rng.below(2)], rng.below(4), number)
    expect can_be_had_back(before, tabs[0])

    stored = stored_trials(tabs[0])
    expect stored.all(it => stored.count(other => other == it) == 1)

    // A notice covers the lowest trial until it fades.
    wait(10s)
  }
}

// Gives each question that's asked the same answer, and returns whether there was one.
fn answer_with(tab: BrowserTab, answer: Str) -> Bool {
  was_asked = tab.is_visible(answer)
  while tab.is_visible(answer) { tab.click(answer) }
  was_asked
}

test "as storage fills and empties, just what's stored is listed, and work is lost only by choice" {
  set_time_limit(240s)
  var rng = random.new(each(0..4)), given_up = List<Layout>()
  tabs = [open_tab("/"), open_tab("/")]
  for number in 0..8 {
    change_something(tabs[rng.below(2)], rng.below(3), number)
    has_room = rng.chance(0.3)
    if has_room { make_room(tabs[0]) } else { fill_storage(tabs[0]) }

    (before, trials_before) = (stored_layout(tabs[0]), stored_trials(tabs[0]))
    (tab, answer) = (tabs[rng.below(2)], if rng.chance(0.5) { "Cancel" } else { "Open anyway" })
    open_something(tab, rng.below(4), number)
    if answer_with(tab, answer) {
      expect not has_room and stored_trials(tab) == trials_before
      if answer == "Cancel" { expect stored_layout(tab) == before } else { given_up.push(before) }
    }

    expect can_be_had_back(before, tab) or given_up.has(before)
    for each_tab in tabs {
      each_tab.click(role(:tab, "Trials"))
      expect each_tab.texts(css(".trial h3")).reversed()
        == List.filled_by(stored_trials(tab).size, at => "{at + 1}. {stored_trials(tab)[at].title}")
    }

    wait(10s)
  }
}
