// Where one piece of road joins another, or the entrance.
import ./access { is_on_road }
import ./geometry { Rect, Side }
import ./lengths { Length }

// A junction is an unbroken stretch of one side that lies along road, and is at least `least` long.
// This says that `rect` has one, and that some of it is along `other`.
pub spec fn opens_onto(rect: Rect, other: Rect, roads: [Rect], least: Length) -> Bool {
  any side: Side, from: Int, to: Int, at: Int {
    to - from >= least.units
      and is_on_road(rect, side, from, to, roads)
      and from <= at < to
      and rect.steps_into(other, side, at)
  }
}

pub spec fn are_joined(a: Rect, b: Rect, roads: [Rect], least: Length) -> Bool {
  opens_onto(a, b, roads, least) or opens_onto(b, a, roads, least)
}
