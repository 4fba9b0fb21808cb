// The plot schedule: a line for each plot, on the page and in a spreadsheet.
import csv
import fields
import ./figures
import ./findings
import ./rules/layout { Layout }
import ./rules/lengths { Metres }
import ./rules/parcel { Parcel }
import ./rules/survey { survey }

pub type Area = Decimal(2)

// `index` is the plot's place among the parcels, and `faults` is empty if it passes.
pub data Line {
  index: Int,
  number: Int,
  width: Metres,
  length: Metres,
  area: Area,
  frontage: Metres,
  facing: Text,
  buildable: Area,
  faults: Text,
  class: Text,
}

pub Line is fields.Fields

pub fn Line.size(self) -> Text {
  "{figures.metres(@width.units)} × {figures.metres(@length.units)}"
}

pub fn Line.result(self) -> Text {
  if @faults.is_empty() { "Passes" } else { @faults }
}

pub fn lines(layout: Layout, parcels: [Parcel]) -> List<Line> {
  // Each plot has one line, in order, and nothing else has any.
  claim result.size == parcels.count(parcel => parcel.piece.land == :used(:plot))
  claim every at, line in result {
    0 <= line.index < parcels.size
      and parcels[line.index].piece.land == :used(:plot)
      and at == parcels[..line.index].count(parcel => parcel.piece.land == :used(:plot))
  }

  claim every index, parcel in parcels {
    if parcel.piece.land == :used(:plot) {
      any line in result { line.index == index }
    }
  }

  claim every line in result {
    0 <= line.index < parcels.size
      and describes(line, parcels[line.index])
      and line.class == layout.requirements.name_of(parcels[line.index].piece.class)
  }

  var found = List<Line>()
  for index, parcel in parcels {
    if not parcel.piece.is_used_as(:plot) { continue }
    (rect, frontage) = (parcel.piece.rect, parcel.access.frontage())
    found.push(Line {
      index,
      number: parcel.number,
      width: Metres.units(rect.x.length()),
      length: Metres.units(rect.y.length()),
      area: rounded_down(rect.area()),
      frontage: Metres.units(frontage?.span.length() else 0),
      facing: frontage?.side.label else "",
      buildable: rounded_down(parcel.building_area()),
      faults: findings.explain(parcel, parcels, layout),
      class: layout.requirements.name_of(parcel.piece.class),
    })
  }

  found
}

// The schedule of a surveyed layout runs 1, 2, 3 and so on, with no number missed or repeated.
pub proof fn plots_are_numbered_in_turn(layout: Layout) {
  spec parcels = survey(layout)
  claim every at, line in lines(layout, parcels) { line.number == at + 1 }
}

// A line has its own plot's figures, and says that it passes just when it does.
spec fn describes(line: Line, plot: Parcel) -> Bool {
  rect = plot.piece.rect
  line.number == plot.number
    and line.width.units == rect.x.to - rect.x.from
    and line.length.units == rect.y.to - rect.y.from
    and is_just_under(line.area, rect.area())
    and is_just_under(line.buildable, if plot.building is some(left) { left.area() } else { 0 })
    and line.faults.is_empty() == plot.faults.is_empty()
    and match plot.access {
      :enough(front) | :too_little(front) =>
        line.frontage.units == front.span.length() and line.facing == front.side.label
      :landlocked => line.frontage.units == 0 and line.facing == ""
    }
}

// An area is never overstated, and is short by less than a hundredth of a square metre.
spec fn is_just_under(shown: Area, square_centimetres: Int) -> Bool {
  0 <= square_centimetres - shown.units * 100 < 100
}

fn rounded_down(square_centimetres: Int) -> Area { Area.units(square_centimetres / 100) }

const headings: List<Text> = [
  "Plot", "West to east (m)", "North to south (m)", "Area (m²)", "Frontage (m)", "Facing",
  "Left for building (m²)", "Result",
]

pub fn as_csv(schedule: [Line], has_classes: Bool) -> Text {
  var sheet = csv.Writer.for_people(',')
  sheet.write_row(if has_classes { headings + ["Class"] } else { headings })
  for line in schedule {
    var cells: List<Text> = [
      "{line.number}",
      "{line.width}",
      "{line.length}",
      "{line.area}",
      "{line.frontage}",
      line.facing,
      "{line.buildable}",
      line.result(),
    ]
    if has_classes { cells.push(line.class) }
    sheet.write_row(cells)
  }

  // Excel needs this mark to read the file as UTF-8.
  "\u{feff}{sheet.take_text()}"
}
