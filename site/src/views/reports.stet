// The right of the page: what the layout adds up to, and what it's held to.
import ../session
import ./area_statement { AreaStatement }
import ./checklist { Checklist }

pub view Reports() {
  <section class="reports" aria-label="Reports"><div class="report"><Checks/></div></section>
}

view Checks() {
  unmet = session.outcomes.count(outcome => not outcome.is_met)

  <p class="verdict alert" class.success={unmet == 0} class.danger={unmet > 0} role="status">
    if unmet == 0 {
      "This layout meets every requirement."
    } else {
      "This layout fails {unmet} of {session.outcomes.size} checks."
    }
  </p>
  <Checklist/>
  <h2>"Area statement"</h2>
  <AreaStatement totals={session.statement}/>
}
