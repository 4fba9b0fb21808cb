import ./drawn { rough_layout }
import ./helpers { small_site }
import ./sketch { across, plot, road }

test "a road along the boundary has an opening at each end, and one in the middle of its side" {
  layout = small_site(across([road(:fixed(9)), plot(), road(:fixed(4))]))
  expect openings(layout, survey.survey(layout)) == [
    Entrance { side: :north, offset: 15.5, width: 9 },
    Entrance { side: :east, offset: 0, width: 9 },
    Entrance { side: :west, offset: 0, width: 9 },
  ]
}

test "an entrance at any of the openings is on the site, and opens onto a road" (seed: Int) {
  layout = rough_layout(seed)
  found = openings(layout, survey.survey(layout))
  for entrance in found[..min(found.size, 6)] {
    moved = Layout { ..layout, entrance }
    expect moved.is_entrance_on_site()
    expect survey.survey(moved).any(parcel => parcel.route is not none)
  }
}
