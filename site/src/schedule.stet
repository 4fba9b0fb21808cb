// The plot schedule: a line for each plot, on the page and in a spreadsheet.
import csv
import fields
import ./figures
import ./findings
import ./rules/layout { Layout }
import ./rules/lengths { Metres }
import ./rules/survey { Parcel }

pub type Area = Decimal(2)

// `index` is the plot's place among the parcels, and `faults` is empty if it passes.
pub data Line {
  index: Int,
  number: Int,
  width: Metres,
  length: Metres,
  area: Area,
  frontage: Metres,
  facing: Text,
  buildable: Area,
  faults: Text,
}

pub Line is fields.Fields

pub fn Line.size(self) -> Text {
  "{figures.metres(@width.units)} × {figures.metres(@length.units)}"
}

pub fn Line.result(self) -> Text {
  if @faults.is_empty() { "Passes" } else { @faults }
}

pub fn lines(layout: Layout, parcels: [Parcel]) -> List<Line> {
  var found = List<Line>()
  for index, parcel in parcels {
    if not parcel.piece.is_used_as(:plot) { continue }
    (rect, frontage) = (parcel.piece.rect, parcel.access.frontage())
    found.push(Line {
      index,
      number: parcel.number,
      width: Metres.units(rect.x.length()),
      length: Metres.units(rect.y.length()),
      area: rounded_down(rect.area()),
      frontage: Metres.units(frontage?.span.length() else 0),
      facing: frontage?.side.label else "",
      buildable: rounded_down(parcel.building_area()),
      faults: findings.explain(parcel, parcels, layout.requirements),
    })
  }

  found
}

fn rounded_down(square_centimetres: Int) -> Area { Area.units(square_centimetres / 100) }

const headings: List<Text> = [
  "Plot", "West to east (m)", "North to south (m)", "Area (m²)", "Frontage (m)", "Facing",
  "Left for building (m²)", "Result",
]

pub fn as_csv(schedule: [Line]) -> Text {
  var sheet = csv.Writer.for_people(',')
  sheet.write_row(headings)
  for line in schedule {
    sheet.write_row([
      "{line.number}",
      "{line.width}",
      "{line.length}",
      "{line.area}",
      "{line.frontage}",
      line.facing,
      "{line.buildable}",
      line.result(),
    ])
  }

  // Excel needs this mark to read the file as UTF-8.
  "\u{feff}{sheet.take_text()}"
}
