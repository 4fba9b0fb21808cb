import ./drawn { rough_layout }
import ./helpers { small_site }
import ./sketch { across, lengthwise, plot, road }
import ./survey

test "an entrance is measured from the west or north end of its side" {
  // The roads are 9 m squares in the corners of a 40 m by 44 m site, listed row by row.
  ends = lengthwise([road(:fixed(9)), plot(), road(:fixed(9))], :fixed(9))
  var layout = small_site(across([ends, plot(), ends]))
  (side, offset, corner) = each(
    (Side.north, Distance(0), 1),
    (Side.north, Distance(31), 2),
    (Side.east, Distance(0), 2),
    (Side.east, Distance(35), 4),
    (Side.south, Distance(0), 3),
    (Side.south, Distance(31), 4),
    (Side.west, Distance(0), 1),
    (Side.west, Distance(35), 3),
  )
  layout.entrance = Entrance { side, offset, width: 9 }
  connected = survey.survey(layout).filter(parcel => parcel.is_connected())
  expect connected.map(parcel => parcel.number) == [corner] and layout.is_entrance_on_site()
}

test "a layout reads back just as it was saved" (
  seed: Int,
  title: Text,
  requirements: Requirements,
) {
  layout = Layout { ..rough_layout(seed), title, requirements }
  expect json.try_decode<Layout>(json.pretty(as_json(layout))) == layout
}
