// Turning an outline into the pieces of a site.
import ./geometry { Rect, Span }
import ./outline { Cut, Direction, Part, PartId, Use }
import ./widths { Width }

// Land that the outline fails to assign is still a piece, so that it's drawn and reported. It's
// `left_over` after fixed widths, or `uncut` if its cut needs `short_by` more centimetres.
pub type Land = used(Use) | left_over | uncut(short_by: Int)

// `part` is the leaf that the piece comes from, or else the branch that's at fault.
pub data Piece { part: PartId, rect: Rect, land: Land }

pub fn Piece.is_used_as(self, use: Use) -> Bool { @land == :used(use) }

// One strip of a cut. `index` says which of the cut's parts gets it, and is none for what's left.
pub data Strip { index: Size?, rect: Rect }

// The positions that a cut in this direction divides.
pub fn divided(rect: Rect, direction: Direction) -> Span {
  if direction == :across { rect.y } else { rect.x }
}

fn strip_of(rect: Rect, direction: Direction, span: Span) -> Rect {
  if direction == :across { Rect { ..rect, y: span } } else { Rect { ..rect, x: span } }
}

// The index of each part, once for each of its copies.
fn repeated_indexes(parts: [Part]) -> List<Size> {
  claim every index in result { index < parts.size }

  var indexes = List<Size>()
  for index, part in parts { indexes.append(List.filled(part.copies, index)) }

  indexes
}

pub fn repeated_widths(cut: Cut) -> List<Width> {
  repeated_indexes(cut.parts).map(index => cut.parts[index].width)
}

spec fn once_if(is_inside: Bool) -> Int {
  if is_inside { 1 } else { 0 }
}

// Makes one cut. Returns none if it doesn't fit.
pub fn strips(cut: Cut, rect: Rect) -> List<Strip>? {
  claim (result is none) == (shortfall(cut, rect) > 0)
  claim if result is some(made) {
    every x: Int, y: Int {
      made.count(strip => strip.rect.has(x, y)) == once_if(rect.has(x, y))
    }
  }

  claim if result is some(made) { made.sum(strip => strip.rect.area()) == rect.area() }

  // Each copy of each part gets a strip, in order, of the width that `divide` gives it.
  claim if result is some(made) {
    widths.divide(divided(rect, cut.direction).length(), repeated_widths(cut)) is some(sizes)
      and made.size >= sizes.size
      and every at, index in repeated_indexes(cut.parts) {
        made[at].index == index and divided(made[at].rect, cut.direction).length() == sizes[at]
      }
  }

  room = divided(rect, cut.direction)
  sizes = try widths.divide(room.length(), repeated_widths(cut))
  spec breadth = if cut.direction == :across { rect.x.length() } else { rect.y.length() }
  var made = List<Strip>(), from = room.from
  for at, index in repeated_indexes(cut.parts) {
    invariant from == room.from + sizes[..at].sum() and room.from <= from <= room.to
    invariant made.sum(strip => strip.rect.area()) == (from - room.from) * breadth
    invariant every x: Int, y: Int {
      made.count(strip => strip.rect.has(x, y))
        == once_if(rect.has(x, y) and (if cut.direction == :across { y } else { x }) < from)
    }

    span = Span { from, to: from + sizes[at] }
    made.push(Strip { index, rect: strip_of(rect, cut.direction, span) })
    from = span.to
  }

  if geometry.span_between(from, room.to) is some(rest) {
    made.push(Strip { index: none, rect: strip_of(rect, cut.direction, rest) })
  }

  made
}

// How many more centimetres a cut needs than its rectangle has.
fn shortfall(cut: Cut, rect: Rect) -> Int {
  widths.room_needed(repeated_widths(cut)) - divided(rect, cut.direction).length()
}

// Returns the pieces that a part makes of its rectangle, in the outline's order.
pub fn pieces(part: Part, rect: Rect) -> List<Piece> {
  // Every square centimetre of the rectangle is in exactly one piece, and none outside it is in
  // any.
  claim every x: Int, y: Int {
    result.count(piece => piece.rect.has(x, y)) == once_if(rect.has(x, y))
  }

  claim result.sum(piece => piece.rect.area()) == rect.area()

  // However deep a cut that doesn't fit is, its land is marked. No other land is.
  claim result.count(piece => piece.land is :uncut(_)) == misfits(part, rect)

  cut = match part.content {
    :land(use) => return [Piece { part: part.id, rect, land: :used(use) }]
    :cut(it) => it
  }

  made = strips(cut, rect)
    else return [Piece { part: part.id, rect, land: :uncut(shortfall(cut, rect)) }]
  var found = List<Piece>()
  for at, strip in made {
    invariant found.count(piece => piece.land is :uncut(_))
      == made[..at].sum(done => misfits_in(cut, done))
    invariant found.sum(piece => piece.rect.area()) == made[..at].sum(done => done.rect.area())
    invariant every x: Int, y: Int {
      found.count(piece => piece.rect.has(x, y)) == made[..at].count(done => done.rect.has(x, y))
    }

    if strip.index is some(index) {
      found.append(pieces(cut.parts[index], strip.rect))
    } else {
      found.push(Piece { part: part.id, rect: strip.rect, land: :left_over })
    }
  }

  found
}

// How many cuts don't fit, leaving out those inside one that doesn't.
spec fn misfits(part: Part, rect: Rect) -> Int {
  :cut(cut) = part.content else return 0
  made = strips(cut, rect) else return 1
  made.sum(strip => misfits_in(cut, strip))
}

spec fn misfits_in(cut: Cut, strip: Strip) -> Int {
  index = strip.index else return 0
  if index < cut.parts.size { misfits(cut.parts[index], strip.rect) } else { 0 }
}

// Returns the rectangles that one part of an outline is given: one for each copy, or none if a cut
// above it doesn't fit.
pub fn rects_of(id: PartId, part: Part, rect: Rect) -> List<Rect> {
  if part.id == id { return [rect] }
  :cut(cut) = part.content else return []
  holder = cut.parts.find_where(child => child.find(id) is not none) else return []
  (strips(cut, rect) else [])
    .filter(strip => strip.index == holder)
    .flat_map(strip => rects_of(id, cut.parts[holder], strip.rect))
}
