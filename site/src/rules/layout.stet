// All that a planner enters: a site, its entrance, an outline and the requirements to meet.
import json { Json }
import ./cutting { Piece }
import ./geometry { Rect, Side, opposite, rect_at }
import ./lengths { Distance, Length }
import ./outline { Part, PartId }
import ./requirements { Requirements }

// `offset` is measured along the side, from its west or north end.
pub data Entrance { side: Side, offset: Distance, width: Length }

pub data Layout {
  title: Text,
  width: Length,
  length: Length,
  entrance: Entrance,
  outline: Part,
  requirements: Requirements = Requirements {},
} where outline.is_sound() and outline.has_only_classes(requirements.class_ids())

pub Entrance is Json
pub Layout is Json { is_saved = true }

pub fn Layout.site(self) -> Rect {
  claim every x: Int, y: Int {
    result.has(x, y) == (0 <= x < @width.units and 0 <= y < @length.units)
  }

  rect_at(0, 0, @width.units, @length.units)
}

pub fn Layout.pieces(self) -> List<Piece> {
  cutting.pieces(@outline, @site(), @requirements.step_cm)
}

pub fn Layout.rects_of(self, id: PartId) -> List<Rect> {
  cutting.rects_of(id, @outline, @site(), @requirements.step_cm)
}

// The entrance as a sliver of land just outside the site, so that a road joins it as it would join
// another road.
pub fn Entrance.gate(self, site: Rect) -> Rect {
  (offset, width) = (@offset.units, @width.units)
  match @side {
    :north => rect_at(offset, -1, width, 1)
    :east => rect_at(site.x.to, offset, 1, width)
    :south => rect_at(offset, site.y.to, width, 1)
    :west => rect_at(-1, offset, 1, width)
  }
}

pub fn Layout.gate(self) -> Rect {
  // The gate leads into a piece of the site just where that piece lies on the entrance.
  claim every piece: Rect, side: Side, at: Int {
    if @holds(piece) {
      result.steps_into(piece, side, at)
        == (side == opposite(@entrance.side) and @is_entered_at(piece, at))
    }
  }

  @entrance.gate(@site())
}

spec fn Layout.holds(self, piece: Rect) -> Bool {
  0 <= piece.x.from
    and piece.x.to <= @width.units
    and 0 <= piece.y.from
    and piece.y.to <= @length.units
}

// Whether someone who comes through the entrance, this far along its side, is then on this piece.
spec fn Layout.is_entered_at(self, piece: Rect, at: Int) -> Bool {
  @entrance.offset.units <= at < @entrance.offset.units + @entrance.width.units
    and match @entrance.side {
      :north => piece.has(at, 0)
      :east => piece.has(@width.units - 1, at)
      :south => piece.has(at, @length.units - 1)
      :west => piece.has(0, at)
    }
}

pub fn Layout.is_entrance_on_site(self) -> Bool {
  spec room = if @entrance.side is :north | :south { @width } else { @length }
  claim result == (@entrance.offset.units + @entrance.width.units <= room.units)

  @entrance.offset.units + @entrance.width.units <= @site().along(@entrance.side).length()
}

pub fn as_json(layout: Layout) -> Text {
  json.encode_deep(layout) catch _ { panic("an outline is only a few levels deep") }
}
