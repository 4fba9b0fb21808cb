// Turning an outline into the pieces of a site.
import ./classes { ClassId }
import ./geometry { Rect, Span }
import ./outline { Cut, Direction, Part, PartId, Use, gives_only }
import ./widths { Step, Width }

// Land that the outline fails to assign is still a piece, so that it's drawn and reported. It's
// `left_over` after fixed widths, or `uncut` if its cut needs `short_by` more centimetres.
pub type Land = used(Use) | left_over | uncut(short_by: Int)

// `part` is the leaf that the piece comes from, or else the branch that's at fault.
pub data Piece { part: PartId, rect: Rect, land: Land, class: ClassId? = none }

pub fn Piece.is_used_as(self, use: Use) -> Bool { @land == :used(use) }

// One strip of a cut. `index` says which of the cut's parts gets it, and is none for what's left.
pub data Strip { index: Size?, rect: Rect }

// The positions that a cut in this direction divides.
pub fn divided(rect: Rect, direction: Direction) -> Span {
  claim result == match direction {
    :across => rect.y
    :lengthwise => rect.x
  }

  if direction == :across { rect.y } else { rect.x }
}

fn strip_of(rect: Rect, direction: Direction, span: Span) -> Rect {
  if direction == :across { Rect { ..rect, y: span } } else { Rect { ..rect, x: span } }
}

// The index of each part, once for each of its copies.
fn repeated_indexes(parts: [Part]) -> List<Size> {
  claim every index in result { index < parts.size }
  claim every index, part in parts { result.count_of(index) == part.copies }
  claim every at in 1..result.size { result[at - 1] <= result[at] }
  claim result.sum(index => least_for(parts[index].width))
    == parts.sum(part => part.copies * least_for(part.width))

  var indexes = List<Size>()
  for index, part in parts { indexes.append(List.filled(part.copies, index)) }

  indexes
}

pub fn repeated_widths(cut: Cut) -> List<Width> {
  claim result.size == repeated_indexes(cut.parts).size
  claim every at, index in repeated_indexes(cut.parts) { result[at] == cut.parts[index].width }
  claim if cut.parts.any(part => part.width is :shares(_)) {
    result.sum(width => width.share_count()) > 0
  }

  claim result.sum(width => width.fixed_cm()) + result.sum(width => width.share_count())
    == cut.parts.sum(part => part.copies * least_for(part.width))

  repeated_indexes(cut.parts).map(index => cut.parts[index].width)
}

// Whether the copies of a cut's parts would fit in its room, given this many more centimetres.
spec fn fits_with(more: Int, cut: Cut, rect: Rect, step: Step) -> Bool {
  widths.fits(divided(rect, cut.direction).length() + more, repeated_widths(cut), step)
}

spec fn least_for(width: Width) -> Int {
  match width {
    :fixed(length) => length.units
    :shares(count) => count
  }
}

spec fn once_if(is_inside: Bool) -> Int {
  if is_inside { 1 } else { 0 }
}

spec fn is_strip_of(rect: Rect, direction: Direction, strip: Rect) -> Bool {
  match direction {
    :across => strip.x == rect.x
    :lengthwise => strip.y == rect.y
  }
}

spec fn follows(before: Rect, direction: Direction, strip: Rect) -> Bool {
  match direction {
    :across => strip.y.from == before.y.to
    :lengthwise => strip.x.from == before.x.to
  }
}

// Makes one cut. Returns none if it doesn't fit.
pub fn strips(cut: Cut, rect: Rect, step: Step) -> List<Strip>? {
  claim (result is none) == not fits_with(0, cut, rect, step)
  claim if result is some(made) {
    every x: Int, y: Int {
      made.count(strip => strip.rect.has(x, y)) == once_if(rect.has(x, y))
    }
  }

  claim if result is some(made) { made.sum(strip => strip.rect.area()) == rect.area() }

  // A cut that has a share leaves no land over, which might part a plot or a road from its way in.
  claim if result is some(made) and cut.parts.any(part => part.width is :shares(_)) {
    every strip in made { strip.index is not none }
  }

  // Each copy of each part gets a strip, in order, of the width that `divide` gives it.
  claim if result is some(made) {
    widths.divide(divided(rect, cut.direction).length(), repeated_widths(cut), step) is some(sizes)
      and made.size >= sizes.size
      and every at, index in repeated_indexes(cut.parts) {
        made[at].index == index and divided(made[at].rect, cut.direction).length() == sizes[at]
      }
  }

  // Each part gets as many strips as it has copies.
  claim if result is some(made) {
    every index, part in cut.parts { made.count(strip => strip.index == index) == part.copies }
  }

  // The strips run from north to south or from west to east, and only the last can be left over.
  claim if result is some(made) {
    every at, strip in made {
      is_strip_of(rect, cut.direction, strip.rect)
        and (at == 0 or follows(made[at - 1].rect, cut.direction, strip.rect))
        and (strip.index is none) == (at >= repeated_indexes(cut.parts).size)
        and at <= repeated_indexes(cut.parts).size
    }
  }

  room = divided(rect, cut.direction)
  sizes = try widths.divide(room.length(), repeated_widths(cut), step)
  spec breadth = if cut.direction == :across { rect.x.length() } else { rect.y.length() }
  var made = List<Strip>(), from = room.from
  for at, index in repeated_indexes(cut.parts) {
    invariant from == room.from + sizes[..at].sum() and room.from <= from <= room.to
    invariant made.sum(strip => strip.rect.area()) == (from - room.from) * breadth
    invariant every x: Int, y: Int {
      made.count(strip => strip.rect.has(x, y))
        == once_if(rect.has(x, y) and (if cut.direction == :across { y } else { x }) < from)
    }

    // Each strip so far is in its place, and the next begins where the last one ends.
    invariant made.size == at
    invariant every i, strip in made {
      strip.index == repeated_indexes(cut.parts)[i]
        and is_strip_of(rect, cut.direction, strip.rect)
        and (i == 0 or follows(made[i - 1].rect, cut.direction, strip.rect))
    }

    invariant at == 0 or divided(made[at - 1].rect, cut.direction).to == from

    span = Span { from, to: from + sizes[at] }
    prove span.to <= room.to

    made.push(Strip { index, rect: strip_of(rect, cut.direction, span) })
    from = span.to
  }

  if geometry.span_between(from, room.to) is some(rest) {
    made.push(Strip { index: none, rect: strip_of(rect, cut.direction, rest) })
  }

  made
}

// How many more centimetres a cut needs than its rectangle has.
fn shortfall(cut: Cut, rect: Rect, step: Step) -> Int {
  claim every more: Int { fits_with(more, cut, rect, step) == (more >= result) }
  claim if step == 1 {
    result
      == cut.parts.sum(part => part.copies * least_for(part.width))
        - divided(rect, cut.direction).length()
  }

  widths.room_needed(repeated_widths(cut), step) - divided(rect, cut.direction).length()
}

// Returns the pieces that a part makes of its rectangle, in the outline's order.
pub fn pieces(part: Part, rect: Rect, step: Step) -> List<Piece> {
  // Every square centimetre of the rectangle is in exactly one piece, and none outside it is in
  // any.
  claim every x: Int, y: Int {
    result.count(piece => piece.rect.has(x, y)) == once_if(rect.has(x, y))
  }

  claim result.sum(piece => piece.rect.area()) == rect.area()

  // However deep a cut that doesn't fit is, its land is marked. No other land is.
  claim result.count(piece => piece.land is :uncut(_)) == misfits(part, rect, step)

  // The pieces are just those that the outline asks for, each with its own leaf's id, use and
  // class.
  claim every piece in result { is_due(piece, part, rect, step) }
  claim every piece: Piece {
    if is_due(piece, part, rect, step) { result.has(piece) }
  }

  // No piece has a class that the outline doesn't give to a plot.
  claim every known: List<ClassId> {
    if gives_only(known, part) {
      every piece in result { has_class_in(known, piece) }
    }
  }

  cut = match part.content {
    :land(use) => return [Piece { part: part.id, rect, land: :used(use), class: part.class }]
    :cut(it) => it
  }

  made = strips(cut, rect, step)
    else return [Piece { part: part.id, rect, land: :uncut(shortfall(cut, rect, step)) }]
  var found = List<Piece>()
  for at, strip in made {
    invariant found.count(piece => piece.land is :uncut(_))
      == made[..at].sum(done => misfits_in(cut, done, step))
    invariant found.sum(piece => piece.rect.area()) == made[..at].sum(done => done.rect.area())
    invariant every x: Int, y: Int {
      found.count(piece => piece.rect.has(x, y)) == made[..at].count(done => done.rect.has(x, y))
    }

    // The pieces so far are just those that are due in the strips so far.
    invariant every piece in found {
      any done in made[..at] { is_due_in(piece, part.id, cut, done, step) }
    }

    invariant every done in made[..at] {
      every piece: Piece {
        if is_due_in(piece, part.id, cut, done, step) { found.has(piece) }
      }
    }

    if strip.index is some(index) {
      found.append(pieces(cut.parts[index], strip.rect, step))
    } else {
      found.push(Piece { part: part.id, rect: strip.rect, land: :left_over })
    }
  }

  found
}

// Whether the outline leads down to this piece, through a strip of each cut on the way.
spec fn is_due(piece: Piece, part: Part, rect: Rect, step: Step) -> Bool {
  cut = match part.content {
    :land(use) => return piece == Piece { part: part.id, rect, land: :used(use), class: part.class }
    :cut(it) => it
  }

  made = strips(cut, rect, step)
    else return piece.part == part.id
      and piece.rect == rect
      and piece.class is none
      and piece.land is :uncut(short_by)
      and fits_with(short_by, cut, rect, step)
      and not fits_with(short_by - 1, cut, rect, step)

  any strip in made { is_due_in(piece, part.id, cut, strip, step) }
}

spec fn is_due_in(piece: Piece, branch: PartId, cut: Cut, strip: Strip, step: Step) -> Bool {
  index = strip.index
    else return piece == Piece { part: branch, rect: strip.rect, land: :left_over }
  index < cut.parts.size and is_due(piece, cut.parts[index], strip.rect, step)
}

pub spec fn has_class_in(known: [ClassId], piece: Piece) -> Bool {
  if piece.class is some(id) { piece.land == :used(:plot) and known.has(id) }
}

// How many cuts don't fit, leaving out those inside one that doesn't.
spec fn misfits(part: Part, rect: Rect, step: Step) -> Int {
  :cut(cut) = part.content else return 0
  made = strips(cut, rect, step) else return 1
  made.sum(strip => misfits_in(cut, strip, step))
}

spec fn misfits_in(cut: Cut, strip: Strip, step: Step) -> Int {
  index = strip.index else return 0
  if index < cut.parts.size { misfits(cut.parts[index], strip.rect, step) } else { 0 }
}

// Returns the rectangles that one part of an outline is given: one for each copy, or none if a cut
// above it doesn't fit.
pub fn rects_of(id: PartId, part: Part, rect: Rect, step: Step) -> List<Rect> {
  if part.id == id { return [rect] }
  :cut(cut) = part.content else return []
  holder = cut.parts.find_where(child => child.find(id) is not none) else return []
  (strips(cut, rect, step) else [])
    .filter(strip => strip.index == holder)
    .flat_map(strip => rects_of(id, cut.parts[holder], strip.rect, step))
}
