import random
import ./cutting { Land, Piece, pieces, rects_of }
import ./drawn { even_layout, rough_layout, with_and_without_step, with_classes }
import ./geometry { Rect, rect_at }
import ./helpers { one_street }
import ./layout { Layout }
import ./outline { max_pieces, numbered }
import ./sketch { across, lengthwise, park, plot, road }

// 1 is the site, 2 the north row, 3 its plots, 4 the street, 5 the south row, 6 the park and 7 its
// plots.
const street = one_street().outline

fn written(part: Part) -> Text {
  inside = part.children().map(child => written(child)).join(" ")
  copies = if part.copies > 1 { "x{part.copies}" } else { "" }
  match part.content {
    :land(use) => "{use.name}{part.id}{copies}"
    :cut(cut) => "{cut.direction.name}{part.id}{copies}({inside})"
  }
}

fn after(id: PartId, change: Edit) -> Text { written(edited(street, id, change).0) }

test "a part moves to another place or another branch" {
  expect after(5, :move(1, 2)) == "across1(lengthwise5(park6 plot7x2) lengthwise2(plot3x4) road4)"
  expect after(6, :move(2, none))
    == "across1(lengthwise2(plot3x4 park6) road4 lengthwise5(plot7x2))"
}

test "a part can't move into itself or into a leaf" {
  expect after(5, :move(each(5, 6, 4), none)) fails Refusal.not_possible
}

test "the whole site stays the one branch at the top" {
  expect after(
    1,
    each(Edit.remove, Edit.duplicate, Edit.repeat(2), Edit.use_as(:plot)),
  ) fails Refusal.not_possible
}

test "a turn is a quarter turn clockwise" {
  expect after(1, :turn) == "lengthwise1(across5(park6 plot7x2) road4 across2(plot3x4))"
  before = pieces(street, rect_at(0, 0, 4000, 4400), 1).map(piece => piece.rect)
  turned = pieces(edited(street, 1, :turn).0, rect_at(0, 0, 4400, 4000), 1).map(piece => piece.rect)
  expect before.all(
    it => turned.has(rect_at(4400 - it.y.to, it.x.from, it.y.length(), it.x.length()))
  )
}

test "a mirror reverses the cuts that run its way, and no others" {
  nested = numbered(across([lengthwise([park(), across([plot(), road()])]), road()]))
  expect written(edited(nested, 1, :mirror).0)
    == "across1(road7 lengthwise2(park3 across4(road6 plot5)))"
}

test "new parts get new ids, and are selected" {
  expect after(2, :add(park())).starts_with("across1(lengthwise2(plot3x4 park8) road4")
  expect after(6, :add(road())).ends_with("lengthwise5(park6 road8 plot7x2))")
  expect after(2, :duplicate).contains("lengthwise2(plot3x4) lengthwise8(plot9x4) road4")
  expect after(3, :separate).contains("lengthwise2(plot3 plot8 plot9 plot10)")
  expect after(7, :split(:across)).ends_with("(park6 across7x2(plot8 plot9)))")
  expect edited(street, 2, :duplicate).1 == 8 and edited(street, 6, :remove).1 == 5
}

test "an outline can't outgrow the limits" {
  (wide, _) = edited(street, 3, :repeat(200))
  expect edited(wide, 2, :repeat(9)).1 == 2
  expect edited(wide, 2, :repeat(10)) fails Refusal.too_many_pieces

  var deep = street, leaf = 4
  for _ in 2..max_levels {
    deep = edited(deep, leaf, :split(:across)).0
    leaf = deep.highest_id()
  }

  expect edited(deep, leaf, :split(:across)) fails Refusal.too_deep
}

type SmallId = Int where 1 <= it <= 12

test "no series of edits repeats an id or loses the selection" (edits: List<(SmallId, Edit)>) {
  var current = street
  for (id, change) in edits {
    (next, selected) = edited(current, id, change) catch _ { continue }
    expect Set.of(next.ids()).size == next.ids().size and next.ids().has(selected)
    current = next
  }
}

test "moving and turning keep every part" (moves: List<(SmallId, SmallId, SmallId?)>) {
  var current = street
  for (id, into, before) in moves {
    current = (edited(current, id, :move(into, before)) catch _ { continue }).0
    expect current.ids().sorted() == [1, 2, 3, 4, 5, 6, 7]
  }

  var turned = copy current
  for _ in 0..4 { turned = edited(turned, 1, :turn).0 }
  expect turned == current
}

// Pieces are listed in the outline's order, which a turn or a mirror changes.
fn by_place(list: [Piece]) -> List<Piece> { list.sorted_by(it => (it.rect.y.from, it.rect.x.from)) }

fn drawn_outline(seed: Int) -> Part { with_classes(rough_layout(seed), seed).outline }

fn branches(outline: Part) -> List<Part> {
  outline.ids().filter_map(id => copy outline.find(id)).filter(part => part.content is :cut(_))
}

fn outside(branch: Part, list: [Piece]) -> List<Piece> {
  ids = branch.ids()
  list.filter(piece => not ids.has(piece.part))
}

test "turning any branch turns its pieces clockwise, and moves no others" (seed: Int) {
  layout = even_layout(seed)
  (outline, site) = (layout.outline, layout.site())
  for branch in branches(outline) {
    (changed, selected) = edited(outline, branch.id, :turn)
    expect selected == branch.id
    expect outside(branch, pieces(changed, site, 1)) == outside(branch, pieces(outline, site, 1))

    // A branch keeps its rectangle, so its pieces are compared on one that has turned with it.
    room = rects_of(branch.id, outline, site, 1)[0]
    (width, length) = (room.x.length(), room.y.length())
    expected = pieces(branch, rect_at(0, 0, width, length), 1).map(it => Piece {
      ..it,
      rect: rect_at(length - it.rect.y.to, it.rect.x.from, it.rect.y.length(), it.rect.x.length()),
    })

    turned = changed.find(branch.id) else panic("the branch has gone")
    expect by_place(pieces(turned, rect_at(0, 0, length, width), 1)) == by_place(expected)
  }
}

fn reflected(rect: Rect, room: Rect, direction: Direction) -> Rect {
  (x, y) = match direction {
    :across => (rect.x.from, room.y.from + room.y.to - rect.y.to)
    :lengthwise => (room.x.from + room.x.to - rect.x.to, rect.y.from)
  }

  rect_at(x, y, rect.x.length(), rect.y.length())
}

test "mirroring any branch reflects each copy where it is, and moves nothing else" (seed: Int) {
  layout = even_layout(seed)
  (outline, site) = (layout.outline, layout.site())
  before = pieces(outline, site, 1)
  for branch in branches(outline) {
    :cut(cut) = branch.content else panic("it's a branch")
    var expected = outside(branch, before)
    for room in rects_of(branch.id, outline, site, 1) {
      for piece in pieces(branch, room, 1) {
        expected.push(Piece { ..piece, rect: reflected(piece.rect, room, cut.direction) })
      }
    }

    expect by_place(pieces(edited(outline, branch.id, :mirror).0, site, 1)) == by_place(expected)
  }
}

test "four turns or two mirrors of any branch change nothing" (seed: Int) {
  outline = drawn_outline(seed)
  (change, times) = each((Edit.turn, 4), (Edit.mirror, 2))
  for branch in branches(outline) {
    var current = copy outline
    for _ in 0..times { current = edited(current, branch.id, change).0 }
    expect current == outline
  }
}

test "land that's left over and spare centimetres stay to the south or east in a mirror" {
  site = rect_at(0, 0, 1000, 1000)
  short = numbered(lengthwise([park(:fixed(2)), plot(:fixed(3))]))
  expect pieces(edited(short, 1, :mirror).0, site, 1).map(it => (it.part, it.rect.x.to))
    == [(3, 300), (2, 500), (1, 1000)]

  thirds = numbered(across([park(), road(), plot()]))
  expect pieces(edited(thirds, 1, :mirror).0, site, 1).map(it => (it.part, it.rect.y.length()))
    == [(4, 333), (3, 333), (2, 334)]
}

// A plain model of an outline: each part by its id, with just the ids of what it holds.
data Row { name: Text, width: Width, copies: Int, kind: Kind, class: ClassId?, holds: List<PartId> }
type Kind = leaf(Use) | branch(Direction)

fn rows_of(outline: Part) -> Map<PartId, Row> {
  var rows = Map<PartId, Row>(), waiting: List<Part> = [outline]
  while waiting.pop() is some(part) {
    (kind, parts) = match part.content {
      :land(use) => (Kind.leaf(use), List<Part>())
      :cut(cut) => (Kind.branch(cut.direction), cut.parts)
    }

    if rows.has(part.id) { panic("two parts have the id {part.id}") }
    holds = parts.map(child => child.id)
    rows[part.id] = Row {
      name: part.name,
      width: part.width,
      copies: part.copies,
      kind,
      class: part.class,
      holds,
    }

    waiting.append(parts)
  }

  rows
}

fn is_within(id: PartId, top: PartId, rows: Map<PartId, Row>) -> Bool {
  id == top or rows[top].holds.any(child => is_within(id, child, rows))
}

fn levels(id: PartId, rows: Map<PartId, Row>) -> Int {
  1 + (rows[id].holds.map(child => levels(child, rows)).max() else 0)
}

fn leaves(id: PartId, rows: Map<PartId, Row>) -> Int {
  max(1, rows[id].holds.sum(child => rows[child].copies * leaves(child, rows)))
}

test "a move changes where one part is held, and nothing else about any part" (seed: Int) {
  var rng = random.new(seed), current = drawn_outline(seed)
  var rows = rows_of(current)
  for _ in 0..20 {
    // The id after the last names no part.
    (id, into) = (1 + rng.below(rows.size + 1), 1 + rng.below(rows.size + 1))
    is_possible =
      rows.has(id) and rows.get(into)?.kind is some(:branch(_)) and not is_within(into, id, rows)
    if not is_possible {
      expect edited(current, id, :move(into, none)) fails Refusal.not_possible
      continue
    }

    var expected = copy rows
    for _, edit row in expected { row.holds.retain(held => held != id) }
    at = rng.below(expected[into].holds.size + 1)
    change = Edit.move(into, expected[into].holds.get(at))
    expected[into].holds.insert(at, id)

    // A drawn move hardly ever reaches the limits, so the next test has those.
    if levels(1, expected) > max_levels or leaves(1, expected) > max_pieces { continue }
    (moved, selected) = edited(current, id, change)
    expect rows_of(moved) == expected and selected == id
    (current, rows) = (moved, expected)
  }
}

test "a move can reach the limits, but not pass them" {
  // Ten rows of twenty plots go into a branch that has ten copies.
  blocks = numbered(across([across([], copies: 10), lengthwise([plot(copies: 20)], copies: 10)]))
  expect edited(blocks, 3, :move(2, none)).0.children().size == 1
  with_road = edited(blocks, 1, :add(road())).0
  expect edited(with_road, 3, :move(2, none)) fails Refusal.too_many_pieces

  // The ids go down a chain of eleven branches, and then to a branch that holds a plot.
  var chain = across([])
  for _ in 1..11 { chain = across([chain]) }
  deep = numbered(across([chain, across([plot()])]))
  expect edited(deep, 13, :move(10, none)).0.depth() == 12
  expect edited(deep, 13, :move(11, none)) fails Refusal.too_deep
}

test "a part's name, width, copies, use and direction are each set alone" (seed: Int) {
  var rng = random.new(seed)
  outline = drawn_outline(seed)
  var expected = rows_of(outline)
  id = 2 + rng.below(expected.size - 1)
  edit row = expected[id]
  change = match rng.below(4) {
    0 => Edit.rename("New")
    1 => Edit.resize(:fixed(7.25))
    2 => Edit.repeat(2)
    else => if row.kind is :leaf(_) { Edit.use_as(:park) } else { Edit.direct(:across) }
  }

  match change {
    :rename(name) => row.name = name
    :resize(width) => row.width = width
    :repeat(copies) => row.copies = copies
    :use_as(use) => (row.kind, row.class) = (:leaf(use), none)
    :direct(direction) => row.kind = :branch(direction)
    else => panic("no other edit is drawn")
  }

  expect rows_of(edited(outline, id, change).0) == expected
}

test "deleting a part removes all that it holds, and nothing else" (seed: Int) {
  outline = drawn_outline(seed)
  rows = rows_of(outline)
  for id in 2..=rows.size {
    var expected = copy rows
    expected.retain((other, _) => not is_within(other, id, rows))
    for _, edit row in expected { row.holds.retain(held => held != id) }
    (changed, selected) = edited(outline, id, :remove)
    expect rows_of(changed) == expected and rows[selected].holds.has(id)
  }
}

test "a piece that's split keeps its place, and has two plain halves of its use and class" (
  seed: Int,
) {
  outline = drawn_outline(seed)
  (rows, direction) = (rows_of(outline), each(Direction.across, Direction.lengthwise))
  halves: List<PartId> = [rows.size + 1, rows.size + 2]
  for id, row in rows {
    if row.kind is :branch(_) {
      expect edited(outline, id, :split(direction)) fails Refusal.not_possible
      continue
    }

    var expected = copy rows
    expected[id] = Row { ..row, kind: :branch(direction), class: none, holds: halves }
    for half in halves {
      expected[half] = Row { ..row, name: "", width: :shares(1), copies: 1 }
    }

    expect rows_of(edited(outline, id, :split(direction)).0) == expected
  }
}

fn shapes(outline: Part, layout: Layout) -> List<(Land, Rect)> {
  Layout { ..layout, outline }.pieces().map(piece => (piece.land, piece.rect))
}

test "separating copies moves no piece, and a duplicate is one more copy" (seed: Int) {
  layout = with_and_without_step(seed)
  outline = layout.outline
  for id, row in rows_of(outline) {
    if id == 1 { continue }
    separate = edited(outline, id, :separate).0
    expect shapes(separate, layout) == shapes(outline, layout)
    expect rows_of(separate)[id].copies == 1
    expect shapes(edited(outline, id, :duplicate).0, layout)
      == shapes(edited(outline, id, :repeat(row.copies * 2)).0, layout)
  }
}

test "a class is given to every plot in a part, and to nothing else" (seed: Int, class: ClassId?) {
  outline = drawn_outline(seed)
  rows = rows_of(outline)
  for id in 1..=rows.size {
    var expected = copy rows
    for other, edit row in expected {
      if row.kind == :leaf(:plot) and is_within(other, id, rows) { row.class = class }
    }

    expect rows_of(edited(outline, id, :classify(class)).0) == expected
  }
}

test "a plot keeps its class in a turn or a mirror, and its copies have it too" (seed: Int) {
  outline = drawn_outline(seed)
  rows = rows_of(outline)
  change = each(Edit.turn, Edit.mirror, Edit.duplicate, Edit.separate, Edit.use_as(:plot))
  for id, row in rows {
    if change is :use_as(_) and row.kind != :leaf(:plot) { continue }
    (changed, _) = edited(outline, id, change) catch _ { continue }
    for other, now in rows_of(changed) {
      // A new part has the name of the one that it's a copy of.
      expect if rows.get(other) is some(before) {
        now.class == before.class
      } else {
        rows.any(
          (from, it) => (it.name, it.class) == (now.name, now.class) and is_within(from, id, rows)
        )
      }
    }
  }
}
