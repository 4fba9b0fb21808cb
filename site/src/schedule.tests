import ./rules/drawn { entered, rough_layout, with_classes }

// Hundredths, with two decimal places.
fn written(count: Int) -> Text { "{count / 100}.{(count % 100).zero_pad(2)}" }

test "the spreadsheet has each plot's own figures, under the right headings" (seed: Int) {
  has_classes = each(false, true)
  plain = entered(rough_layout(seed))
  layout = if has_classes { with_classes(plain, seed) } else { plain }
  parcels = survey(layout)
  var sheet = csv.named_reader(as_csv(lines(layout, parcels), has_classes), ',')
  for at, plot in parcels.filter(parcel => parcel.piece.land == :used(:plot)) {
    (rect, front) = (plot.piece.rect, plot.access.frontage())
    expect sheet.next()
    expect sheet.get("Plot") == "{at + 1}"
    expect sheet.get("West to east (m)") == written(rect.x.length())
    expect sheet.get("North to south (m)") == written(rect.y.length())
    expect sheet.get("Area (m²)") == written(rect.area() / 100)
    expect sheet.get("Frontage (m)") == written(front?.span.length() else 0)
    expect sheet.get("Facing") == (front?.side.label else "")
    expect sheet.get("Left for building (m²)") == written((plot.building?.area() else 0) / 100)
    expect (sheet.get("Result") == "Passes") == plot.faults.is_empty()
    if has_classes {
      expect sheet.get("Class") == (plot.piece.class.map(id => "Class {id}") else "General")
    }
  }

  expect not sheet.next()
}
