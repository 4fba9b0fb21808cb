import ./helpers { small_site }
import ./sketch { lengthwise, park, plot, road }

test "a road between two shares grows on both sides, so each edge moves half as far" {
  layout = small_site(lengthwise([plot(), road(:fixed(10)), park()]))
  found = grips(layout, 3, 0)
  expect found.map(grip => (grip.side, grip.rate)) == [(Side.west, -0.5), (Side.east, 0.5)]
  expect found[0].width_after(-130.0) == 12.5 and found[1].width_after(-9000.0) == 0.5
}

test "an edge that can't move has no grip, and nor has a cut's only share" {
  layout = small_site(lengthwise([road(:fixed(10)), plot(copies: 3)]))
  expect grips(layout, 2, 0).map(grip => grip.side) == [Side.east]
  expect grips(layout, each(1, 3), 0).is_empty()
}

test "a drag can't make a cut that doesn't fit" {
  layout = small_site(lengthwise([road(:fixed(10)), plot()]))
  expect with_width(layout, 2, 39.5) is not none and with_width(layout, 2, 40) is none
}
