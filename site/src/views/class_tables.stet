// Tables with a line for each class, and one for General.
import fields
import extra/data_table { Column, column }
import ../figures { metres, square_metres }
import ../rules/class_totals { totals_by_class }
import ../rules/classes { ClassId }
import ../rules/requirements { Requirements }
import ../session

fn name_column(width: data_table.Width) -> Column {
  column("name", "Class", sortable: false, width: width, cell_class: "wrap")
}

// The lines are few, and keep the order of the classes.
fn figure_column(field: Str, label: Str, width: data_table.Width) -> Column {
  column(field, label, sortable: false, width: width, numeric: true)
}

data TotalsLine { name: Text, plots: Text, passing: Text, area: Text, buildable: Text }
pub TotalsLine is fields.Fields

pub view ClassStatement() {
  live required = session.layout.requirements
  live lines = totals_by_class(@required, session.parcels).map(totals => TotalsLine {
    name: @required.name_of(totals.class),
    plots: totals.plot_count.with_commas(),
    passing: totals.passing_plots.with_commas(),
    area: square_metres(totals.area),
    buildable: square_metres(totals.buildable),
  })

  live columns = [
    name_column(90),
    figure_column("plots", "Plots", 50),
    figure_column("passing", "Pass", 50),
    figure_column("area", "Area (m²)", 86),
    figure_column("buildable", "Build (m²)", 86),
  ]
  live table = data_table.table(@lines, line => line.name, @columns, is_paged: false)

  <data_table.Table
    table={@table}
    label="Plots by class"
    class="by-class class-totals"
    cards={false}
  />
}

data RulesLine {
  name: Text,
  frontage: Text,
  area: Text,
  building_width: Text,
  road_width: Text,
  margins: Text,
  share: Text,
}

pub RulesLine is fields.Fields

fn rules_line(id: ClassId?, required: Requirements) -> RulesLine {
  rules = required.rules_for(id)
  margins = [rules.margins.front, rules.margins.rear, rules.margins.side]
  up_to = rules.greatest_area.map(area => "to {area.with_commas()}") else "or more"
  RulesLine {
    name: required.name_of(id),
    frontage: metres(rules.frontage.units),
    area: "{rules.plot_area.with_commas()} {up_to}",
    building_width: metres(rules.building_width.units),
    road_width: metres(rules.road_width.units),
    margins: margins.map(margin => metres(margin.units)).join(" / "),
    share: if required.class(id) is some(class) and class.share > 0 {
      "{class.share}% by {class.share_by.name}"
    } else {
      "None"
    },
  }
}

pub view ClassRequirements() {
  live required = session.layout.requirements
  live lines = @required.classes_and_general().map(id => rules_line(id, @required))
  live columns = [
    name_column(130),
    figure_column("frontage", "Frontage", 76),
    figure_column("area", "Area (m²)", 104),
    figure_column("building_width", "Building", 72),
    figure_column("road_width", "Road", 56),
    figure_column("margins", "Margins", 120),
    figure_column("share", "Share", 130),
  ]
  live table = data_table.table(@lines, line => line.name, @columns, is_paged: false)

  <data_table.Table
    table={@table}
    label="Requirements by class"
    class="by-class class-rules"
    cards={false}
  />
  <small class="muted">
    "Frontage, building and road are least widths, in metres. Margins are front / rear / side."
  </small>
}
