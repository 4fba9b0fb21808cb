import ./drawn { even_layout, rough_layout }
import ./geometry { rect_at }
import ./sketch { across, lengthwise, park, plot, road }

const site = rect_at(0, 0, 4000, 3900)

fn shapes(part: Part) -> List<(Land, Rect)> {
  pieces(part, site).map(piece => (piece.land, piece.rect))
}

test "nested cuts give each copy its own rectangle" {
  row = lengthwise([park(:fixed(10)), plot(copies: 2)])
  expect shapes(across([row, road(:fixed(9)), plot()])) == [
    (:used(:park), rect_at(0, 0, 1000, 1500)),
    (:used(:plot), rect_at(1000, 0, 1500, 1500)),
    (:used(:plot), rect_at(2500, 0, 1500, 1500)),
    (:used(:road), rect_at(0, 1500, 4000, 900)),
    (:used(:plot), rect_at(0, 2400, 4000, 1500)),
  ]
}

test "a cut that doesn't fit is left whole, and its neighbours are still cut" {
  row = lengthwise([plot(:fixed(9), copies: 5)])
  expect shapes(across([row, road(:fixed(9))]))
    == [(:uncut(500), rect_at(0, 0, 4000, 3000)), (:used(:road), rect_at(0, 3000, 4000, 900))]
}

test "what fixed widths don't reach is left over" {
  expect shapes(lengthwise([plot(:fixed(30))]))
    == [(:used(:plot), rect_at(0, 0, 3000, 3900)), (:left_over, rect_at(3000, 0, 1000, 3900))]
  expect shapes(across([])) == [(:left_over, site)]
}

// How many pieces of each use every leaf asks for: its copies, times those of each branch above it.
fn tally(part: Part, copies: Int, edit wanted: Map<(PartId, Land), Int>) {
  if part.content is :land(use) { wanted[(part.id, :used(use))] = copies }
  for child in part.children() { tally(child, copies * child.copies, edit wanted) }
}

test "where every cut fits, each leaf has a piece of its own use for every copy" (seed: Int) {
  layout = even_layout(seed)
  var wanted = Map<(PartId, Land), Int>(), made = Map<(PartId, Land), Int>()
  tally(layout.outline, 1, edit wanted)
  for piece in pieces(layout.outline, layout.site()) {
    made.get_or_insert((piece.part, piece.land), 0) += 1
  }

  expect made == wanted
}

test "a part's rectangles are those that hold its pieces, in the same order" (seed: Int) {
  layout = rough_layout(seed)
  all = pieces(layout.outline, layout.site())
  for id in layout.outline.ids() {
    part = layout.outline.find(id) else panic("it's one of the outline's ids")
    ids = part.ids()
    expect rects_of(id, layout.outline, layout.site()).flat_map(rect => pieces(part, rect))
      == all.filter(piece => ids.has(piece.part))
  }
}
