// What the browser keeps of the layout and the trials: after a reload, between tabs, when its
// storage is full, and when what's there is damaged or old.
import test_tabs { css, open_tab, role, wait }
import ./driving {
  choose_step, enter, figures_shown, fill_storage, keep_as_trial, make_room, open_file, select,
  start_from, step_shown, stored_text, title, trials_listed, with_my_work,
}

with test_tabs

test "a layout is still there after a reload" {
  tab = open_tab("/")
  select(tab, "West wing")
  tab.click("Turn")
  enter(tab, "Title of the layout", "Turned")
  tab.reload()
  expect figures_shown(tab)[0] == "25 of 73" and tab.value("Title of the layout") == "Turned"
}

test "the deepest outline can be read back" {
  tab = open_tab("/")
  start_from(tab, "An uncut site")
  tab.click("Add a plot")
  for _ in 2..12 {
    // The plot is soon too thin for a pointer.
    tab.fire_event(css("#plan [data-name='Plot 1']"), "click")
    tab.click("Split lengthwise")
  }

  tab.reload()
  expect figures_shown(tab)[0] == "0 of 11"
}

test "a second tab follows the first, and can't undo over its work" {
  (first, second) = (open_tab("/"), open_tab("/"))
  select(second, "Main Road")
  enter(second, "Width", "14")
  expect second.count(css(".change span")) == 1
  select(first, "West wing")
  first.click("Turn")
  expect figures_shown(second)[0] == "25 of 73" and second.is_disabled("Undo")
  expect second.count(css(".change span")) == 0
}

test "Undo is lost just when another tab's save replaces the layout, if only for a moment" {
  set_time_limit(120s)
  tab = open_tab("/")
  enter(tab, "Title of the layout", "Mine")
  mine = stored_text(tab)
  theirs = mine.replace("Mine", "Theirs")
  what = each("the same layout", "another key", "damaged text", "a failed save", "there and back")
  match what {
    "the same layout" => tab.store(:local, "layout", mine)
    "another key" => tab.store(:local, "layout.unread", theirs)
    "damaged text" => tab.store(:local, "layout", theirs[..300])
    "a failed save" => {
      tab.set_storage_full(true)
      tab.click("Turn")
      tab.set_storage_full(false)
      tab.store(:local, "layout", theirs)
    }
    else => for text in [theirs, mine] { tab.store(:local, "layout", text) }
  }

  expect title(tab) == "Mine" and tab.is_disabled("Undo") == (what == "there and back")
}

test "work goes on when the browser's storage is full" {
  tab = open_tab("/")
  tab.set_storage_full(true)
  select(tab, "West wing")
  tab.click("Turn")
  expect figures_shown(tab)[0] == "25 of 73"
}

const not_kept = "This layout couldn't be kept as a trial. The browser's storage may be full."

test "a trial that can't be stored isn't shown as kept, and can be kept once there's room" {
  tab = with_my_work()
  tab.click(keep_as_trial)
  expect trials_listed(tab).is_empty() and tab.is_visible(not_kept)
  make_room(tab)
  tab.click(keep_as_trial)
  expect trials_listed(tab) == ["1. My work"] and tab.is_disabled("This layout is kept")
}

test "a trial that can't be put back isn't listed, and is offered again" {
  tab = with_my_work()
  make_room(tab)
  tab.click(keep_as_trial)
  tab.click("Delete trial 1")
  fill_storage(tab)
  tab.click("Put it back")
  wait(1m)
  expect trials_listed(tab).is_empty()
  make_room(tab)
  tab.click("Try again")
  expect trials_listed(tab) == ["1. My work"]
}

test "a trial that the browser won't delete is still listed" {
  tab = open_tab("/")
  tab.click(role(:tab, "Trials"))
  tab.click(keep_as_trial)
  tab.set_storage_full(true)
  tab.click("Delete trial 1")
  expect trials_listed(tab) == ["1. Gulmohar Nagar"]
    and tab.is_visible("Trial 1 couldn't be deleted.")
}

const unreadable_layout =
  "The layout that was saved in this browser can't be read, so this is an example."

const unreadable_trials = "The trials that were saved in this browser can't be read."

test "a saved layout that can't be read isn't passed off as the planner's own" {
  tab = open_tab("/")
  enter(tab, "Title of the layout", "Mine")
  tab.store(:local, "layout", stored_text(tab)[..300])
  tab.reload()
  expect tab.is_visible(unreadable_layout)
}

test "whatever's saved and can't be read is reported, and set aside at the next save" {
  set_time_limit(120s)
  (key, notice) = each(("layout", unreadable_layout), ("trials", unreadable_trials))
  tab = open_tab("/")
  enter(tab, "Title of the layout", "Mine")
  tab.click(role(:tab, "Trials"))
  tab.click(keep_as_trial)
  expect tab.stored_keys(:local).sorted() == ["layout", "trials"] and not tab.is_visible(notice)

  good = tab.stored(:local, key) else ""
  damaged =
    each(good[..300], good.replace(`"park"`, `"school"`), good.replace(`"id":2,`, `"id":1,`))
  tab.store(:local, key, damaged)
  tab.reload()
  expect tab.is_visible(notice)

  enter(tab, "Title of the layout", "Afresh")
  tab.click(role(:tab, "Trials"))
  tab.click(keep_as_trial)
  expect tab.stored(:local, "{key}.unread") == damaged
}

test "an example isn't saved over text that can't be read, if there's no room to set that aside" {
  tab = with_my_work()
  damaged = stored_text(tab).replace(`"park"`, `"pond"`)
  tab.store(:local, "layout", damaged)
  tab.reload()
  start_from(tab, "An uncut site")
  expect ["layout", "layout.unread"].any(key => tab.stored(:local, key) == damaged)
}

// An older form, which has no classes and no step.
const without_classes = `{"title":"Old","width":30.00,"length":24.00,`
  + `"entrance":{"side":"west","offset":15.00,"width":9.00},`
  + `"outline":{"id":1,"name":"","width":{"shares":1},"copies":1,"content":{"cut":{`
  + `"direction":"across","parts":[`
  + `{"id":2,"name":"","width":{"shares":1},"copies":1,"content":{"land":"plot"}},`
  + `{"id":3,"name":"","width":{"fixed":9.00},"copies":1,"content":{"land":"road"}}]}}},`
  + `"requirements":{"frontage":6.00,"plot_area":72,"building_width":4.00,`
  + `"margins":{"front":3.00,"rear":1.50,"side":1.00},`
  + `"open_space":10.0,"park_width":10.00,"road_width":9.00,"junction":4.50}}`

test "a file, a layout and a trial that were saved with no classes or step still open" {
  tab = open_tab("/")
  choose_step(tab, 50)
  match each("file", "layout", "trial") {
    "file" => open_file(tab, without_classes)
    "layout" => {
      tab.store(:local, "layout", without_classes)
      tab.reload()
    }
    else => {
      tab.store(
        :local,
        "trials",
        `{"trials":[{"number":1,"layout":` + without_classes + `}],"last_number":1}`,
      )
      tab.reload()
      tab.click(role(:tab, "Trials"))
      tab.click("Open trial 1")
    }
  }

  expect figures_shown(tab)[..2] == ["1 of 1", "294 m²"]
  expect step_shown(tab) == "1"
}
