import ./drawn { even_layout, stepped_layout, with_and_without_step }
import ./geometry { rect_at }
import ./sketch { across, lengthwise, park, plot, road }

const site = rect_at(0, 0, 4000, 3900)

fn shapes(part: Part, step: Step = 1) -> List<(Land, Rect)> {
  pieces(part, site, step).map(piece => (piece.land, piece.rect))
}

test "nested cuts give each copy its own rectangle" {
  row = lengthwise([park(:fixed(10)), plot(copies: 2)])
  expect shapes(across([row, road(:fixed(9)), plot()])) == [
    (:used(:park), rect_at(0, 0, 1000, 1500)),
    (:used(:plot), rect_at(1000, 0, 1500, 1500)),
    (:used(:plot), rect_at(2500, 0, 1500, 1500)),
    (:used(:road), rect_at(0, 1500, 4000, 900)),
    (:used(:plot), rect_at(0, 2400, 4000, 1500)),
  ]
}

test "a cut that doesn't fit is left whole, and its neighbours are still cut" {
  row = lengthwise([plot(:fixed(9), copies: 5)])
  expect shapes(across([row, road(:fixed(9))]))
    == [(:uncut(500), rect_at(0, 0, 4000, 3000)), (:used(:road), rect_at(0, 3000, 4000, 900))]
}

test "what fixed widths don't reach is left over" {
  expect shapes(lengthwise([plot(:fixed(30))]))
    == [(:used(:plot), rect_at(0, 0, 3000, 3900)), (:left_over, rect_at(3000, 0, 1000, 3900))]
  expect shapes(across([])) == [(:left_over, site)]
}

test "a share is whole steps whatever it's for, and a branch deals out its own stepped width" {
  halves = lengthwise([plot(copies: 2)])
  expect shapes(lengthwise([road(), park(), halves]), step: 50) == [
    (:used(:road), rect_at(0, 0, 1300, 3900)),
    (:used(:park), rect_at(1300, 0, 1350, 3900)),
    (:used(:plot), rect_at(2650, 0, 650, 3900)),
    (:used(:plot), rect_at(3300, 0, 700, 3900)),
  ]
}

test "what whole steps don't reach goes to the last share, wherever it stands in the cut" {
  expect shapes(across([plot(), road(:fixed(9.2))]), step: 50)
    == [(:used(:plot), rect_at(0, 0, 4000, 2980)), (:used(:road), rect_at(0, 2980, 4000, 920))]
}

test "a cut whose shares are narrower than a step doesn't fit" {
  expect shapes(lengthwise([plot(copies: 81)]), step: 50) == [(:uncut(50), site)]
  expect shapes(lengthwise([plot(copies: 80)]), step: 50).size == 80
}

// How many pieces of each use every leaf asks for: its copies, times those of each branch above it.
fn tally(part: Part, copies: Int, edit wanted: Map<(PartId, Land), Int>) {
  if part.content is :land(use) { wanted[(part.id, :used(use))] = copies }
  for child in part.children() { tally(child, copies * child.copies, edit wanted) }
}

test "where every cut fits, each leaf has a piece of its own use for every copy" (seed: Int) {
  layout = even_layout(seed)
  var wanted = Map<(PartId, Land), Int>(), made = Map<(PartId, Land), Int>()
  tally(layout.outline, 1, edit wanted)
  for piece in layout.pieces() { made.get_or_insert((piece.part, piece.land), 0) += 1 }

  expect made == wanted
}

test "at any step, only a cut without shares leaves land over" (seed: Int) {
  layout = stepped_layout(seed)
  for piece in layout.pieces().filter(piece => piece.land == :left_over) {
    branch = layout.outline.find(piece.part) else panic("every piece comes from a part")
    expect branch.children().all(part => part.width is :fixed(_))
  }
}

test "a part's rectangles are those that hold its pieces, in the same order" (seed: Int) {
  layout = with_and_without_step(seed)
  all = layout.pieces()
  for id in layout.outline.ids() {
    part = layout.outline.find(id) else panic("it's one of the outline's ids")
    ids = part.ids()
    expect layout.rects_of(id).flat_map(rect => pieces(part, rect, layout.requirements.step_cm))
      == all.filter(piece => ids.has(piece.part))
  }
}
