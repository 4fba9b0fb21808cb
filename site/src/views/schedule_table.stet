// The plot schedule as a table.
import browser
import icons { Icon }
import extra/data_table { column }
import ../figures
import ../schedule { Line }
import ../session
import ../words

live lines = schedule.lines(session.layout, session.parcels)
live has_classes = session.layout.requirements.has_classes()

pub view Schedule() {
  var only_failing = false

  // The class's column takes its room from the others.
  live columns = [
    column("number", "Plot", width: if @has_classes { 52 } else { 56 }),
    column("class", "Class", hidden: not @has_classes, width: 58),
    column(
      "size",
      "Size",
      width: if @has_classes { 84 } else { 100 },
      numeric: true,
      has_data: false,
    ),
    column("area", "Area", width: if @has_classes { 56 } else { 70 }),
    column("frontage", "Front", width: if @has_classes { 58 } else { 62 }),
    column("buildable", "Build", width: if @has_classes { 58 } else { 70 }),
  ]
  live shown = @lines.filter(line => not @only_failing or not line.faults.is_empty())
  live table = data_table.table(@shown, line => "{line.number}", @columns, is_paged: false)

  <div class="row">
    <label><input type="checkbox" checked={edit @only_failing}/>"Only plots that fail"</label>
    <button class="small end" disabled={@lines.is_empty()} on.click={download()}>
      <Icon name={icons.download}/>
      "Download CSV"
    </button>
  </div>
  <data_table.Table
    table={@table}
    label="Plot schedule"
    class="schedule"
    class.tight={@has_classes}
    cards={false}
    empty={if @lines.is_empty() { "There are no plots yet." } else { "Every plot passes." }}
  >
    view cell(line, field) {
      match field {
        "number" => <PlotLink line={line}/>
        "class" => <span data-tip={line.class}>{line.class}</span>
        "size" => "{line.size()}"
        else => "{@table.cell_text(line, field)}"
      }
    }
  </data_table.Table>
  <Totals/>
}

view PlotLink(line: Line) {
  <button
    class="plain row-link"
    aria-label="Plot {line.number}"
    aria-current={session.picked == line.index}
    on.click={session.pick(line.index)}
  >
    "{line.number}"
  </button>
  if not line.faults.is_empty() {
    <span class="danger failure" role="img" aria-label={line.faults}>
      <Icon name={icons.triangle_alert}/>
    </span>
  }
}

pub view Totals() {
  totals = session.statement

  <p class="schedule-totals">
    <strong>
      "{totals.plot_count.with_noun("plot", "plots")}: {figures.square_metres(totals.plots)} m², of which "
      "{figures.square_metres(totals.buildable)} m² is left for building."
    </strong>
    if totals.left_out > 0 {
      <span>
        "Another {figures.square_metres(totals.left_out)} m² on failing plots is left out."
      </span>
    }
    <small class="muted">"Size and front are in metres, and areas in square metres."</small>
  </p>
}

fn download() {
  Files.download(
    File([schedule.as_csv(@lines, @has_classes)], words.file_name(session.layout.title, "csv"))
  )
}
