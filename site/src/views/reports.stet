// The right of the page: what the layout adds up to, and what it's held to.
import widgets/tabs
import ../session
import ./area_statement { AreaStatement }
import ./checklist { Checklist }
import ./outline_pane { OutlinePane }
import ./schedule_table { Schedule }
import ./settings { Settings }
import ./trial_list { Trials }

table Report | label: Str {
  outline    | "Outline"
  checks     | "Checks"
  schedule   | "Schedule"
  settings   | "Site and rules"
  trials     | "Trials"
}

live unmet = session.outcomes.count(outcome => not outcome.is_met)

pub view Reports(has_outline: Bool = false) {
  var shown = if has_outline { Report.outline } else { Report.checks }

  <section class="reports" aria-label="Reports">
    <tabs.Tabs
      id="reports"
      aria-label="Reports"
      items={Report.all.filter(report => has_outline or report != :outline)}
      selected={@shown}
      on.select={@shown = value}
    >
      view label(report) {
        {report.label}
        if report == :checks and @unmet > 0 {
          <span class="badge danger" aria-hidden="true">"{@unmet}"</span>
        }
      }
    </tabs.Tabs>
    <tabs.Panel id="reports" class="report">
      match @shown {
        :outline => <OutlinePane/>
        :checks => <Checks/>
        :schedule => <Schedule/>
        :settings => <Settings/>
        :trials => <Trials/>
      }
    </tabs.Panel>
  </section>
}

view Checks() {
  <p class="verdict alert" class.success={@unmet == 0} class.danger={@unmet > 0} role="status">
    if @unmet == 0 {
      "This layout meets every requirement."
    } else {
      "This layout fails {@unmet} of {session.outcomes.size} checks."
    }
  </p>
  <Checklist/>
  <h2>"Area statement"</h2>
  <AreaStatement totals={session.statement}/>
}
