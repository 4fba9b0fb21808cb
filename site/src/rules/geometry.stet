// Rectangles on the ground, and the edges that they share.
//
// Every position is a whole number of centimetres, so no comparison needs a tolerance. x runs east
// and y runs south, from the site's north-west corner.
import json { Json }

// This is well beyond the largest site, and keeps every area far from overflowing.
pub type Position = Int where -1_000_000 <= it <= 1_000_000

// The centimetres from `from` up to, but not including, `to`.
pub data Span { from: Position, to: Position } where from < to

pub fn Span.length(self) -> Int {
  // Many claims measure with this and with `area`, so each has a claim of its own.
  claim @from + result == @to

  @to - @from
}

pub fn Span.middle(self) -> Int { (@from + @to) / 2 }
pub fn Span.has(self, at: Int) -> Bool { @from <= at < @to }

pub fn Span.overlaps(self, other: Span) -> Bool { @from < other.to and other.from < @to }

pub fn Span.overlap(self, other: Span) -> Span? {
  span_between(max(@from, other.from), min(@to, other.to))
}

pub fn span_between(from: Int, to: Int) -> Span? {
  if from < to { Span { from, to } } else { none }
}

pub data Rect { x: Span, y: Span }

pub fn rect_at(x: Int, y: Int, width: Int, height: Int) -> Rect {
  require width > 0 and height > 0

  Rect { x: Span { from: x, to: x + width }, y: Span { from: y, to: y + height } }
}

// In square centimetres.
pub fn Rect.area(self) -> Int {
  claim result == (@x.to - @x.from) * (@y.to - @y.from)

  @x.length() * @y.length()
}

pub fn Rect.narrowest(self) -> Int {
  claim result == min(@x.to - @x.from, @y.to - @y.from)

  min(@x.length(), @y.length())
}

// Whether it's this wide each way. Claims ask this, so that they don't rest on `narrowest`.
pub spec fn Rect.is_at_least(self, width: Int) -> Bool {
  @x.to - @x.from >= width and @y.to - @y.from >= width
}

pub fn Rect.overlaps(self, other: Rect) -> Bool { @x.overlaps(other.x) and @y.overlaps(other.y) }

// From middle to middle, along the streets of a grid.
pub fn Rect.distance_to(self, other: Rect) -> Int {
  (@x.middle() - other.x.middle()).abs() + (@y.middle() - other.y.middle()).abs()
}

// Whether the square centimetre whose north-west corner is at x, y is part of this rectangle.
pub spec fn Rect.has(self, x: Int, y: Int) -> Bool { @x.from <= x < @x.to and @y.from <= y < @y.to }

pub spec fn Rect.is_within(self, other: Rect) -> Bool {
  other.x.from <= @x.from
    and @x.to <= other.x.to
    and other.y.from <= @y.from
    and @y.to <= other.y.to
}

pub table Side | label: Str {
  north        | "North"
  east         | "East"
  south        | "South"
  west         | "West"
}

pub Side is Json

pub table opposite(side: Side) -> Side {
  :north => :south
  :east  => :west
  :south => :north
  :west  => :east
}

// The positions along one side, which are x for the north and south, and y for the east and west.
pub fn Rect.along(self, side: Side) -> Span {
  if side is :north | :south { @x } else { @y }
}

// The position of the line that a side lies on.
pub fn Rect.edge(self, side: Side) -> Int {
  match side {
    :north => @y.from
    :east => @x.to
    :south => @y.to
    :west => @x.from
  }
}

// What sharing an edge means: one step out through `side`, at the position `at`, goes from this
// rectangle into the other. No such step crosses a corner.
pub spec fn Rect.steps_into(self, other: Rect, side: Side, at: Int) -> Bool {
  (x, y, next_x, next_y) = match side {
    :north => (at, @y.from, at, @y.from - 1)
    :east => (@x.to - 1, at, @x.to, at)
    :south => (at, @y.to - 1, at, @y.to)
    :west => (@x.from, at, @x.from - 1, at)
  }

  @has(x, y) and not other.has(x, y) and other.has(next_x, next_y)
}

// Returns the stretch of one side that `other` lies against.
pub fn Rect.contact(self, side: Side, other: Rect) -> Span? {
  claim every at: Int {
    @steps_into(other, side, at) == (result is some(span) and span.from <= at < span.to)
  }

  if @edge(side) != other.edge(opposite(side)) { return none }
  @along(side).overlap(other.along(side))
}

// Returns the length of the edge that two rectangles share, which is 0 if they share none.
pub fn shared_edge(a: Rect, b: Rect) -> Int {
  claim every side: Side {
    if a.contact(side, b) is some(span) { result == span.length() }
  }

  claim if (every side: Side { a.contact(side, b) is none }) { result == 0 }

  if a.x.to == b.x.from or b.x.to == a.x.from { return a.y.overlap(b.y)?.length() else 0 }
  if a.y.to == b.y.from or b.y.to == a.y.from { return a.x.overlap(b.x)?.length() else 0 }
  0
}

pub fn meet_at_a_corner(a: Rect, b: Rect) -> Bool {
  (a.x.to == b.x.from or b.x.to == a.x.from) and (a.y.to == b.y.from or b.y.to == a.y.from)
}

pub proof fn a_corner_never_counts(a: Rect, b: Rect, side: Side) {
  require meet_at_a_corner(a, b)
  claim a.contact(side, b) is none and shared_edge(a, b) == 0
}
