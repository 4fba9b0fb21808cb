// Setting a part's width by dragging one of its edges.
//
// An edge seldom moves as far as the width grows, since the shares on each side of it give way. So
// each grip knows its rate, and the edge stays under the pointer.
import ./cutting { divided }
import ./editing { edited }
import ./geometry { Side }
import ./layout { Layout }
import ./lengths { Length, Metres }
import ./outline { PartId }

// A dragged width is a multiple of this many centimetres.
const drag_step = 50

// An edge that moves less than this for each centimetre of width would be too jumpy to drag.
const least_rate = 0.3

// What a share is fixed at if it has no width now, because a cut above it doesn't fit.
const width_without_room: Length = 9

// `width` is the part's when the drag begins, and `rate` is how far this edge then moves to the
// east or south for each centimetre that's added to it.
pub data Grip { key side: Side, width: Int, rate: F64 }

pub fn Grip.width_after(self, moved: F64) -> Length {
  steps =
    ((F64(@width) + moved / @rate) / F64(drag_step)).round().to_int_clamped(1, 200_000 / drag_step)
  Length(Metres.units(steps * drag_step))
}

// Returns the grips on one copy of a part, where `nth` counts as in `Layout.rects_of`.
pub fn grips(layout: Layout, id: PartId, nth: Int) -> List<Grip> {
  some(:cut(cut)) = layout.outline.parent_of(id)?.content else return []
  shown = copy layout.rects_of(id).get(nth) else return []

  // If a cut's only share were fixed, nothing would be left to take up the change.
  sharing = cut.parts.filter(part => part.width is :shares(_))
  if sharing.size == 1 and sharing[0].id == id { return [] }

  measured = without_steps(layout, id)
  rect = copy measured.rects_of(id)[nth]
  width = divided(rect, cut.direction).length()
  trial_width = Length.of(Metres.units(width / 2)) else return []
  narrower = with_width(measured, id, trial_width) else return []
  moved = copy narrower.rects_of(id)[nth]
  (start, end) = if cut.direction == :across {
    (Side.north, Side.south)
  } else {
    (Side.west, Side.east)
  }

  [start, end]
    .map(side => Grip {
      side,
      width: divided(shown, cut.direction).length(),
      rate: F64(rect.edge(side) - moved.edge(side)) / F64(width - width / 2),
    })
    .filter(grip => if grip.side == start {
      grip.rate < -least_rate
    } else {
      grip.rate > least_rate
    })
}

// Rounding to steps would blur a rate, so it's measured to the centimetre, unless this part would
// then have other copies.
fn without_steps(layout: Layout, id: PartId) -> Layout {
  var fine = layout
  fine.requirements.step_cm = 1
  if fine.rects_of(id).size == layout.rects_of(id).size { fine } else { layout }
}

// Returns none if that width would change whether the part fits, so a drag stops at the limit.
pub fn with_width(layout: Layout, id: PartId, width: Length) -> Layout? {
  (outline, _) = edited(layout.outline, id, :resize(:fixed(width))) catch _ { return none }
  resized = Layout { ..layout, outline }
  if resized.rects_of(id).size != layout.rects_of(id).size { return none }
  resized
}

// A share keeps the width that it has when it's first fixed, so that nothing jumps. Its copies may
// differ, and only the narrowest can be expected to fit them all.
pub fn width_to_fix(layout: Layout, id: PartId) -> Length {
  some(:cut(cut)) = layout.outline.parent_of(id)?.content else panic("the site has no width to fix")
  rects = layout.rects_of(id)
  widths = rects.map(rect => divided(rect, cut.direction).length())
  narrowest = Length(Metres.units(widths.min() else return width_without_room))
  (outline, _) = edited(layout.outline, id, :resize(:fixed(narrowest))) catch _ {
    panic("any part but the site can be resized")
  }

  if Layout { ..layout, outline }.rects_of(id).size >= rects.size { return narrowest }

  // It was rounded up, and keeping that would leave another share less than a step.
  Length(Metres.units(narrowest.units - layout.requirements.step_cm))
}
