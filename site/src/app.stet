// A page for trying housing layouts: an outline of cuts, the plan that it makes, and reports on it.
import browser
import storage
import extra/panes { Pane, Panes }
import widgets/shortcuts
import widgets/toasts
import widgets/tooltips
import ./commands
import ./entries
import ./opening
import ./saved_layout
import ./session
import ./views/grips
import ./views/outline_pane { OutlinePane }
import ./views/plan { Plan }
import ./views/reports { Reports }
import ./views/top_bar { TopBar }
import ./views/unkept_work { UnkeptWork }

const columns = [
  Pane { label: "Outline", size: 330, least: 300 },
  Pane { label: "Plan", least: 320 },
  Pane { label: "Reports", size: 400, least: 320, collapses: true },
]

// Where three columns don't fit, the plan stays on top and the outline becomes a tab below it.
const narrow_window = "(max-width: 1039px)"

var is_narrow = Window.matches_media(narrow_window)

task follow_window {
  loop {
    await Window.wait_for(["resize"])
    if Window.matches_media(narrow_window) == @is_narrow { continue }
    await entries.finish()
    @is_narrow = Window.matches_media(narrow_window)
  }
}

live other_tabs = storage.watch(saved_layout.key, on.outside_change: hear_other_tab())

fn hear_other_tab() {
  // Undo here would now erase that tab's work.
  if saved_layout.catch_up() { session.forget_history() }

  // Any question was about work that may since have changed.
  opening.cancel()
}

view Page() {
  var listener = shortcuts.Listener()

  fn press(key: KeyEvent) {
    if grips.is_dragging {
      if key.key == "Escape" { grips.cancel() }
      return
    }

    shortcut = @listener.press(key, commands.as_shortcuts(commands.available))

    // A deletion selects the parent, which a key that's held would delete next.
    if key.repeat and shortcut == :remove { return }
    if key.in_text_field { return entries.press(key, shortcut) }
    if shortcut is some(command) { commands.run(command) }
  }

  <div class="app" on.keydown={press(event)}>
    <TopBar/>
    if @is_narrow { <Stacked/> } else { <main><Columns/></main> }
    // A second question gets a dialog of its own, so that a double click can't answer both.
    if opening.question is some(asked) {
      <UnkeptWork key={asked.more_work.size} work={asked.unkept}/>
    }
    <toasts.ToastList/>
    <tooltips.Tooltips/>
  </div>
}

view Stacked() {
  // The outline scrolls to its selected row, and in a short window would take the page with it.
  task hold_still {
    restart on session.selected.id, session.layout.outline, session.layouts_opened

    top = document.query_selector(".stacked")?.scroll_top else 0.0
    _ = await Window.next_frame()
    if document.query_selector(".stacked") is some(page) { page.scroll_top = top }
  }

  <main class="stacked"><Plan/><Reports has_outline/></main>
}

view Columns() {
  <Panes panes={columns}>
    view pane(index) {
      match index {
        0 => <OutlinePane/>
        1 => <Plan/>
        else => <Reports/>
      }
    }
  </Panes>
}
