import ./classes { PlotClass, PlotRules }
import ./editing { edited }
import ./helpers { colony, ews }
import ./layout { Layout }
import ./lengths { Length }
import ./outline { Part }
import ./parcel { Parcel }
import ./sketch { across, park, plot, road }
import ./survey { survey }

fn roads_in(layout: Layout) -> List<Parcel> {
  survey(layout).filter(parcel => parcel.piece.is_used_as(:road))
}

// In centimetres, for the colony's lane with this as the last piece of the row beside it.
fn needed_beside(last: Part, more: [PlotClass]) -> Int {
  var layout = colony()
  layout.requirements.classes = [ews] + more
  layout.outline = edited(layout.outline, 4, :add(last)).0
  roads_in(layout)[1].road_facts.width_needed
}

fn class_on(road_width: Length) -> PlotClass {
  PlotClass { id: 2, name: "Other", rules: PlotRules { road_width } }
}

test "a road needs the most that a plot beside it does, but never more than the general width" {
  expect needed_beside(plot(class: 1), []) == 600 and needed_beside(park(), []) == 600
  expect needed_beside(plot(), []) == 900
  expect needed_beside(plot(class: 2), [class_on(7.5)]) == 750
  expect needed_beside(plot(class: 2), [class_on(4)]) == 600
  expect needed_beside(plot(class: 2), [class_on(12)]) == 900
}

test "a road with no plot beside it needs the least that any class does" {
  var layout = colony(lane: across([park(), road(), park()], :fixed(6)))
  expect roads_in(layout)[1].road_facts.width_needed == 600
    and roads_in(layout)[1].faults.has(:too_narrow)
  layout.requirements.classes = [ews, class_on(2)]
  expect roads_in(layout)[1].road_facts.width_needed == 200
    and not roads_in(layout)[1].faults.has(:too_narrow)
}

test "a lane can be exactly as wide as it needs to be, and no less" {
  expect survey(colony()).all(parcel => parcel.passes())
  parcels = survey(colony(lane: road(:fixed(5.99))))
  expect parcels[11].faults == [:too_narrow] and parcels[2].faults == [:narrow_road]
}

test "each half of a road is judged by the plots along it" {
  halves = across([road(), road()], :fixed(6))
  parcels = survey(colony([plot(copies: 9, class: 1), plot()], halves))
  expect parcels[10..14].map(it => it.passes()) == [false, false, true, true]
}
