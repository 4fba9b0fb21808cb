import ./helpers { small_site }
import ./sketch { across, plot, road }

test "a road along the boundary has an opening at each end, and one in the middle of its side" {
  layout = small_site(across([road(:fixed(9)), plot(), road(:fixed(4))]))
  expect openings(layout, survey.survey(layout)) == [
    Entrance { side: :north, offset: 15.5, width: 9 },
    Entrance { side: :east, offset: 0, width: 9 },
    Entrance { side: :west, offset: 0, width: 9 },
  ]
}
