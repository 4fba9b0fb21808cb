import test_tabs { css, open_tab, role, wait }
import ../driving { enter, figures_shown, keep_as_trial, open_file, start_from }
import ../rules/helpers { one_street }
import ../rules/layout { Layout, as_json }
import ../rules/margins { Margins }
import ../rules/requirements { Requirements }

with test_tabs

test "a trial is compared with the layout that's open, and can be opened after a reload" {
  tab = open_tab("/")
  tab.click(role(:tab, "Trials"))
  tab.click(keep_as_trial)
  expect tab.is_disabled("This layout is kept")

  // The ring has 44 plots, with 4,692 m² to build on.
  start_from(tab, "A ring road round a park")
  expect tab.texts(css(".trial p")) == [
    "73 of 73 plots pass (+29)",
    "5,871 m² to build (+1,179)",
    "11.3% open space",
    "Meets its requirements",
  ]
  tab.click(keep_as_trial)
  tab.reload()
  tab.click(role(:tab, "Trials"))
  tab.click("Open trial 1")
  expect figures_shown(tab)[0] == "73 of 73"
  expect tab.texts(css(".trial p"))[0] == "44 of 44 plots pass (−29)"
}

test "a deleted trial can be put back, even after another is kept" {
  tab = open_tab("/")
  tab.click(role(:tab, "Trials"))
  tab.click(keep_as_trial)
  tab.click("Delete trial 1")
  expect tab.count(css(".trial")) == 0
  start_from(tab, "A layout with mistakes to find")
  tab.click(keep_as_trial)
  tab.click("Put it back")
  expect tab.texts(css(".trial h3")) == ["2. First draft", "1. Gulmohar Nagar"]
  expect tab.is_visible("Fails 5 checks")
}

const other_rules = "It was kept with other requirements, and these figures follow those."
const rules_changed = "It has its own requirements, which replace those that you had."

test "a trial that was kept with other requirements says so, and so does opening it" {
  tab = open_tab("/")
  tab.click(role(:tab, "Trials"))
  tab.click(keep_as_trial)
  tab.click(role(:tab, "Site and rules"))
  enter(tab, "Frontage", "10")
  tab.click(role(:tab, "Trials"))
  expect tab.texts(css(".trial p"))[0] == "73 of 73 plots pass (+47)"
  expect tab.is_visible(other_rules)
  tab.click("Open trial 1")
  expect tab.is_visible(rules_changed)
}

test "whichever requirement differs, a trial or a file says so, and otherwise none does" {
  set_time_limit(180s)
  usual = Requirements {}
  requirements = each(
    usual,
    Requirements { frontage: 7 },
    Requirements { plot_area: 80 },
    Requirements { building_width: 5 },
    Requirements { margins: Margins { rear: 2 } },
    Requirements { open_space: 15 },
    Requirements { park_width: 12 },
    Requirements { road_width: 7.5 },
    Requirements { junction: 6 },
    Requirements { step_cm: 25 },
  )
  differs = requirements != usual
  tab = open_tab("/")
  tab.click(role(:tab, "Trials"))
  tab.click(keep_as_trial)
  open_file(tab, as_json(Layout { ..one_street(), requirements }))
  expect tab.is_visible(rules_changed) == differs and tab.is_visible(other_rules) == differs

  // An example takes the requirements that are there.
  wait(20s)
  start_from(tab, "An uncut site")
  expect not tab.is_visible(rules_changed)
  wait(20s)
  tab.click("Open trial 1")
  expect tab.is_visible(rules_changed) == differs
}
