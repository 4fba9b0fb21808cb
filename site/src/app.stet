import extra/panes { Pane, Panes }
import ./views/outline_tree { OutlineTree }
import ./views/plan { Plan }

const columns = [
  Pane { label: "Outline", size: 320, least: 280 },
  Pane { label: "Plan", least: 320 },
]

view Page() {
  <main class="app">
    <Panes panes={columns}>
      view pane(index) {
        if index == 0 { <section class="outline"><OutlineTree/></section> } else { <Plan/> }
      }
    </Panes>
  </main>
}
