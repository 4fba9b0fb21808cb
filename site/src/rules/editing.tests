import ./cutting { pieces }
import ./geometry { rect_at }
import ./helpers { one_street }
import ./outline { numbered }
import ./sketch { across, lengthwise, park, plot, road }

// 1 is the site, 2 the north row, 3 its plots, 4 the street, 5 the south row, 6 the park and 7 its
// plots.
const street = one_street().outline

fn written(part: Part) -> Text {
  inside = part.children().map(child => written(child)).join(" ")
  copies = if part.copies > 1 { "x{part.copies}" } else { "" }
  match part.content {
    :land(use) => "{use.name}{part.id}{copies}"
    :cut(cut) => "{cut.direction.name}{part.id}{copies}({inside})"
  }
}

fn after(id: PartId, change: Edit) -> Text { written(edited(street, id, change).0) }

test "a part moves to another place or another branch" {
  expect after(5, :move(1, 2)) == "across1(lengthwise5(park6 plot7x2) lengthwise2(plot3x4) road4)"
  expect after(6, :move(2, none))
    == "across1(lengthwise2(plot3x4 park6) road4 lengthwise5(plot7x2))"
}

test "a part can't move into itself or into a leaf" {
  expect after(5, :move(each(5, 6, 4), none)) fails Refusal.not_possible
}

test "the whole site stays the one branch at the top" {
  expect after(
    1,
    each(Edit.remove, Edit.duplicate, Edit.repeat(2), Edit.use_as(:plot)),
  ) fails Refusal.not_possible
}

test "a turn is a quarter turn clockwise" {
  expect after(1, :turn) == "lengthwise1(across5(park6 plot7x2) road4 across2(plot3x4))"
  before = pieces(street, rect_at(0, 0, 4000, 4400)).map(piece => piece.rect)
  turned = pieces(edited(street, 1, :turn).0, rect_at(0, 0, 4400, 4000)).map(piece => piece.rect)
  expect before.all(
    it => turned.has(rect_at(4400 - it.y.to, it.x.from, it.y.length(), it.x.length()))
  )
}

test "a mirror reverses the cuts that run its way, and no others" {
  nested = numbered(across([lengthwise([park(), across([plot(), road()])]), road()]))
  expect written(edited(nested, 1, :mirror).0)
    == "across1(road7 lengthwise2(park3 across4(road6 plot5)))"
}

test "new parts get new ids, and are selected" {
  expect after(2, :add(park())).starts_with("across1(lengthwise2(plot3x4 park8) road4")
  expect after(6, :add(road())).ends_with("lengthwise5(park6 road8 plot7x2))")
  expect after(2, :duplicate).contains("lengthwise2(plot3x4) lengthwise8(plot9x4) road4")
  expect after(3, :separate).contains("lengthwise2(plot3 plot8 plot9 plot10)")
  expect after(7, :split(:across)).ends_with("(park6 across7x2(plot8 plot9)))")
  expect edited(street, 2, :duplicate).1 == 8 and edited(street, 6, :remove).1 == 5
}

test "an outline can't outgrow the limits" {
  (wide, _) = edited(street, 3, :repeat(200))
  expect edited(wide, 2, :repeat(9)).1 == 2
  expect edited(wide, 2, :repeat(10)) fails Refusal.too_many_pieces

  var deep = street, leaf = 4
  for _ in 2..max_levels {
    deep = edited(deep, leaf, :split(:across)).0
    leaf = deep.highest_id()
  }

  expect edited(deep, leaf, :split(:across)) fails Refusal.too_deep
}

type SmallId = Int where 1 <= it <= 12

test "no series of edits repeats an id or loses the selection" (edits: List<(SmallId, Edit)>) {
  var current = street
  for (id, change) in edits {
    (next, selected) = edited(current, id, change) catch _ { continue }
    expect Set.of(next.ids()).size == next.ids().size and next.ids().has(selected)
    current = next
  }
}

test "moving and turning keep every part" (moves: List<(SmallId, SmallId, SmallId?)>) {
  var current = street
  for (id, into, before) in moves {
    current = (edited(current, id, :move(into, before)) catch _ { continue }).0
    expect current.ids().sorted() == [1, 2, 3, 4, 5, 6, 7]
  }

  var turned = copy current
  for _ in 0..4 { turned = edited(turned, 1, :turn).0 }
  expect turned == current
}
