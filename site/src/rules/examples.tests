import ./statement { statement_of }
import ./survey { Fault, survey }

test "the finished examples meet every requirement" {
  layout = each(Example.township, Example.ring).layout()
  parcels = survey(layout)
  expect parcels.all(parcel => parcel.passes())
  expect statement_of(layout, parcels).has_enough_open_space()
}

test "the draft has the mistakes that it's meant to" {
  layout = Example.mistakes.layout()
  parcels = survey(layout)
  fault = each(Fault.does_not_fit, Fault.left_over, Fault.cut_off, Fault.no_access)
  expect parcels.any(parcel => parcel.faults.has(fault))
  expect not statement_of(layout, parcels).has_enough_open_space()
}
