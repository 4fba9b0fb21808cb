import json
import ./drawn { rough_layout, with_classes }
import ./helpers { colony, ews }
import ./layout { as_json }
import ./margins { Margins }

fn names_after(changes: [ClassEdit]) -> List<Text> {
  var layout = colony()
  for change in changes { layout = with_class_edit(layout, change) }

  layout.requirements.classes.map(class => class.name)
}

test "a new class copies the general figures, with no greatest area and no share" {
  var layout = colony()
  margins = Margins { front: 4, rear: 2, side: 0.5 }
  layout.requirements = Requirements {
    frontage: 7,
    plot_area: 80,
    building_width: 5,
    road_width: 10,
    margins,
    classes: [ews],
  }

  rules = PlotRules { frontage: 7, plot_area: 80, building_width: 5, road_width: 10, margins }
  expect with_class_edit(layout, :add(" HIG ")).requirements.classes
    == [ews, PlotClass { id: 2, name: "HIG", rules, share: 0 }]
}

test "a name is refused if it's taken, is General, is blank or is too long" {
  (typed, refusal) = each(
    (" ews", ClassRefusal.name_is_taken),
    ("\u{a0}general", ClassRefusal.name_is_taken),
    ("  ", ClassRefusal.name_length),
    ("x".repeat(21), ClassRefusal.name_length),
  )
  change = each(ClassEdit.add(typed), ClassEdit.rename(2, typed))
  _ = names_after([:add("HIG"), change]) catch found {
    expect found == refusal
    return
  }

  panic("it wasn't refused")
}

test "a class may take its own name in another case, or one of twenty characters" {
  expect names_after([:rename(1, "ews")]) == ["ews"]
  expect names_after([:rename(1, " {"ग".repeat(20)} ")]) == ["ग".repeat(20)]
}

test "there can be six classes at a time" {
  five = ["A", "B", "C", "D", "E"].map(name => ClassEdit.add(name))
  expect names_after(five + [ClassEdit.add("F")]) fails ClassRefusal.too_many
  expect names_after(five + [ClassEdit.remove(3), ClassEdit.add("F")])
    == ["EWS", "A", "C", "D", "E", "F"]
}

test "the greatest area may equal the least, but not be below it" {
  rules = with_class_edit(colony(), :limit_area(1, 36, 36)).requirements.rules_for(1)
  expect rules == PlotRules { ..ews.rules, plot_area: 36, greatest_area: 36 }
  expect with_class_edit(colony(), :limit_area(1, 30, 29)) fails ClassRefusal.greatest_below_least
}

fn classes_of_pieces(layout: Layout) -> List<ClassId?> { layout.pieces().map(piece => piece.class) }

test "only a deletion changes a plot's class, and any series of edits leaves a layout that reads back" (
  seed: Int,
  changes: List<ClassEdit>,
) {
  var layout = with_classes(rough_layout(seed), seed)
  var expected = classes_of_pieces(layout)
  for change in changes {
    layout = with_class_edit(layout, change) catch _ { continue }
    if change is :remove(id) {
      expected = expected.map(class => if class == id { none } else { class })
    }
  }

  expect classes_of_pieces(layout) == expected
  expect json.decode_saved<Layout>(as_json(layout)) == layout
}
