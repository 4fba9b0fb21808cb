// A page for trying housing layouts: the outline on the left, and the plan that it makes.
import extra/panes { Pane, Panes }
import widgets/shortcuts
import widgets/toasts
import widgets/tooltips
import ./commands
import ./views/grips
import ./views/outline_pane { OutlinePane }
import ./views/plan { Plan }
import ./views/reports { Reports }
import ./views/top_bar { TopBar }

const columns = [
  Pane { label: "Outline", size: 330, least: 300 },
  Pane { label: "Plan", least: 320 },
  Pane { label: "Reports", size: 400, least: 320, collapses: true },
]

view Page() {
  var listener = shortcuts.Listener()

  fn press(key: KeyEvent) {
    if grips.is_dragging {
      if key.key == "Escape" { grips.cancel() }
    } else if @listener.press(key, commands.as_shortcuts(commands.available)) is some(command) {
      commands.run(command)
    }
  }

  <div class="app" on.keydown={press(event)}>
    <TopBar/>
    <main>
      <Panes panes={columns}>
        view pane(index) {
          match index {
            0 => <OutlinePane/>
            1 => <Plan/>
            else => <Reports/>
          }
        }
      </Panes>
    </main>
    <toasts.ToastList/>
    <tooltips.Tooltips/>
  </div>
}
