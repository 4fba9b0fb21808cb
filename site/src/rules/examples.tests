import ./parcel { Fault }
import ./statement { statement_of }
import ./survey { survey }
import ./widths { Step }

test "the finished examples meet every requirement, at every step" (step: Step) {
  var layout = each(Example.township, Example.ring).layout()
  layout.requirements.step_cm = step
  parcels = survey(layout)
  expect parcels.all(parcel => parcel.passes())
  expect statement_of(layout, parcels).has_enough_open_space()
}

test "at 50 cm, only plots 61 to 67 of the first example change" {
  var layout = Example.township.layout()
  before = survey(layout)
  layout.requirements.step_cm = 50
  after = survey(layout)
  changed = after.filter(parcel => not before.any(old_one => old_one.piece == parcel.piece))
  expect after.size == before.size and changed.all(parcel => parcel.piece.is_used_as(:plot))
  expect changed.map(parcel => (parcel.number, parcel.piece.rect.y.length()))
    == [(61, 950), (62, 1000), (63, 1000), (64, 950), (65, 1000), (66, 1000), (67, 1000)]
}

test "the draft has the mistakes that it's meant to" {
  layout = Example.mistakes.layout()
  parcels = survey(layout)
  fault = each(Fault.does_not_fit, Fault.left_over, Fault.cut_off, Fault.no_access)
  expect parcels.any(parcel => parcel.faults.has(fault))
  expect not statement_of(layout, parcels).has_enough_open_space()
}
