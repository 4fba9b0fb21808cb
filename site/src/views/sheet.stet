// The whole layout on one sheet, to print for whoever drafts it.
import icons { Icon }
import extra/data_table { column }
import widgets/dialog
import ../figures { metres }
import ../schedule
import ../session
import ./area_statement { AreaStatement }
import ./checklist { Checklist }
import ./class_tables { ClassRequirements }
import ./drawing { Drawing }
import ./plan { Legend }
import ./schedule_table { Totals }

pub view Sheet(on.close) {
  <dialog.Dialog class="layout-sheet" aria-label="Layout sheet" on.close={on.close()}>
    <header class="row">
      <hgroup>
        <h2>{session.layout.title}</h2>
        <p>"A trial layout, and not a sanctioned plan. {margins_text()}{step_text()}"</p>
      </hgroup>
      <div class="tools end">
        <button class="primary" on.click={Window.print()}>
          <Icon name={icons.printer}/>"Print"
        </button>
        <button on.click={on.close()}>"Close"</button>
      </div>
    </header>
    <Drawing layout={session.layout} parcels={session.parcels}/>
    <Legend/>
    <div class="columns">
      <section><h3>"Checks"</h3><Checklist on.pick={on.close()}/></section>
      <section><h3>"Area statement"</h3><AreaStatement totals={session.statement}/></section>
    </div>
    if session.layout.requirements.has_classes() {
      <h3>"Requirements by class"</h3>
      <ClassRequirements/>
    }
    <h3>"Plot schedule"</h3>
    <FullSchedule/>
    <Totals/>
  </dialog.Dialog>
}

fn margins_text() -> Text {
  if session.layout.requirements.has_classes() {
    return "Each class has its own margins, which are listed below."
  }

  margins = session.layout.requirements.general().margins
  (front, rear, side) =
    (metres(margins.front.units), metres(margins.rear.units), metres(margins.side.units))
  "Margins are {front} m in front, {rear} m behind and {side} m at each side."
}

fn step_text() -> Text {
  step = session.layout.requirements.step_cm
  if step > 1 { " The setting-out step is {step} cm." } else { "" }
}

view FullSchedule() {
  live lines = schedule.lines(session.layout, session.parcels)
  live has_classes = session.layout.requirements.has_classes()
  live columns = [
    column("number", "Plot", width: 56),
    column("class", "Class", hidden: not @has_classes, width: 72, cell_class: "wrap"),
    column("size", "Size (m)", width: 110, numeric: true, has_data: false),
    column("area", "Area (m²)", width: 90),
    column("frontage", "Frontage (m)", width: 104),
    column("facing", "Facing", width: 70),
    column("buildable", "Build (m²)", width: 90),
    column("faults", "Result", width: if @has_classes { 98 } else { 170 }, cell_class: "wrap"),
  ]
  live table = data_table.table(@lines, line => "{line.number}", @columns, is_paged: false)

  <data_table.Table
    table={@table}
    label="Every plot"
    class="schedule"
    cards={false}
    empty="There are no plots."
  >
    view cell(line, field) {
      match field {
        "size" => "{line.size()}"
        "faults" => "{line.result()}"
        else => "{@table.cell_text(line, field)}"
      }
    }
  </data_table.Table>
}
