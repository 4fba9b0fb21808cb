import random
import test_tabs { BrowserTab, open_tab, role, wait }
import ./driving { enter, open_file, select, start_from }
import ./rules/examples { Example }
import ./rules/helpers { one_street }
import ./rules/layout { Requirements }

with test_tabs

fn stored_layout(tab: BrowserTab) -> Layout {
  text = tab.stored(:local, "layout") else return Example.township.layout()
  json.decode<Layout>(text)
}

fn stored_trials(tab: BrowserTab) -> List<Layout> {
  json.decode<Kept>(tab.stored(:local, "trials") else "\{\}").trials.map(trial => trial.layout)
}

// Whether a planner who reloaded now could get this layout back without entering any of it again.
fn can_be_had_back(lost: Layout, tab: BrowserTab) -> Bool {
  stored = stored_trials(tab) + [stored_layout(tab)]
  rules = stored.map(it => it.requirements) + [Requirements {}]
  examples = Example.all.map(it => Layout { ..it.layout(), requirements: lost.requirements })
  stored.has(lost) or (examples.has(lost) and rules.has(lost.requirements))
}

fn change_something(tab: BrowserTab, choice: Int, number: Int) {
  tab.click(role(:tab, "Site and rules"))
  match choice {
    0 => enter(tab, "Title of the layout", "Idea {number}")
    1 => enter(tab, "Plot area", "{100 + number}")
    2 => enter(tab, "West to east", "{200 + number}")
    3 => {
      select(tab, "Whole site")
      tab.click("Add a park")
    }
    else => {}
  }
}

fn open_something(tab: BrowserTab, choice: Int, number: Int) {
  tab.click(role(:tab, "Trials"))
  another = stored_trials(tab).find_where(it => it != stored_layout(tab))
  match (choice, another) {
    (0, _) => open_file(tab, layout.as_json(Layout { ..one_street(), title: "File {number}" }))
    (1, some(index)) => tab.click("Open trial {index + 1}")
    else => start_from(tab, Example.all[number % Example.all.size].label)
  }
}

test "whatever is opened, in either of two tabs, the work that it replaces outlasts a reload" {
  set_time_limit(180s)
  var rng = random.new(each(0..4))
  tabs = [open_tab("/"), open_tab("/")]
  for number in 0..8 {
    change_something(tabs[rng.below(2)], rng.below(6), number)
    before = stored_layout(tabs[0])
    open_something(tabs[rng.below(2)], rng.below(4), number)
    expect can_be_had_back(before, tabs[0])

    stored = stored_trials(tabs[0])
    expect stored.all(it => stored.count(other => other == it) == 1)

    // A notice covers the lowest trial until it fades.
    wait(10s)
  }
}
