import ./drawn { rough_layout, tiny_layout }
import ./helpers { small_site, street_of }
import ./sketch { across, lengthwise, plot, road }
import ./survey

test "a road along the boundary has an opening at each end, and one in the middle of its side" {
  layout = small_site(across([road(:fixed(9)), plot(), road(:fixed(4))]))
  expect openings(layout, survey.survey(layout)) == [
    Entrance { side: :north, offset: 15.5, width: 9 },
    Entrance { side: :east, offset: 0, width: 9 },
    Entrance { side: :west, offset: 0, width: 9 },
  ]
}

test "an entrance at any of the openings is on the site, and opens onto a road" (seed: Int) {
  layout = each(rough_layout(seed), tiny_layout(seed))
  found = openings(layout, survey.survey(layout))
  for entrance in found[..min(found.size, 6)] {
    moved = Layout { ..layout, entrance }
    expect moved.is_entrance_on_site()
    expect survey.survey(moved).any(parcel => parcel.is_connected())
  }
}

test "a street has the same openings whether it's whole or in pieces" {
  var layout =
    street_of(each(road(), across([road(), road()]), lengthwise([road(:fixed(55)), road()])))
  layout.requirements.junction = 6
  layout.requirements.road_width = each(9, 4)
  expect openings(layout, survey.survey(layout)).sorted_by(it => Int(it.side)) == [
    Entrance { side: :east, offset: 15, width: 9 },
    Entrance { side: :west, offset: 15, width: 9 },
  ]
}
