import ./sketch { across, lengthwise, plot }

fn nested(levels: Int) -> Part {
  if levels == 1 { plot() } else { across([nested(levels - 1)]) }
}

test "a sound outline has at most 12 levels" {
  expect numbered(nested(12)).is_sound() and not numbered(nested(13)).is_sound()
}

test "a sound outline has at most 2,000 pieces, counting its copies" {
  rows = lengthwise([plot(copies: 200)], copies: 10)
  expect numbered(across([rows])).is_sound()
  expect not numbered(across([rows, each(plot(), across([]))])).is_sound()
}

test "copies that would overflow if they were all counted are just too many" {
  var part = plot(copies: 200)
  for _ in 1..max_levels { part = across([part], copies: 200) }
  expect not numbered(part).is_sound()
}

test "a sound outline is a branch, and its ids are different and in range" {
  expect not numbered(plot()).is_sound()
  expect Part { ..across([Part { ..plot(), id: 999_999_999 }]), id: 1 }.is_sound()
  expect not Part { ..across([Part { ..plot(), id: each(0, 1, 1_000_000_000) }]), id: 1 }.is_sound()
}
