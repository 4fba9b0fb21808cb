// All that a planner enters: a site, its entrance, an outline and the requirements to meet.
import json { Json }
import ./classes { ClassId, Classes, PlotClass, PlotRules }
import ./geometry { Rect, Side, opposite, rect_at }
import ./lengths { Distance, Length }
import ./margins { Margins }
import ./cutting { Piece }
import ./outline { Part, PartId }
import ./widths { Step }

pub type SquareMetres = Int where 0 <= it <= 100_000
pub type Tenths = Decimal(1)
pub type Percent = Tenths where 0 <= it <= 100

// The defaults are only typical. Each state has its own rules.
pub data Requirements {
  frontage: Length = 6,
  plot_area: SquareMetres = 72,
  building_width: Length = 4,
  margins: Margins = Margins {},
  open_space: Percent = 10,
  park_width: Length = 10,
  road_width: Length = 9,
  // At half a road's width, two halves of a road still join the halves that carry on from them.
  junction: Length = 4.5,
  classes: Classes = [],
  step_cm: Step = 1,
}

// What a plot that has no class is held to.
pub fn Requirements.general(self) -> PlotRules {
  PlotRules {
    frontage: @frontage,
    plot_area: @plot_area,
    building_width: @building_width,
    road_width: @road_width,
    margins: @margins,
  }
}

pub fn Requirements.has_classes(self) -> Bool { not @classes.is_empty() }

pub fn Requirements.class(self, id: ClassId?) -> read PlotClass? {
  @classes.first_where(class => class.id == id)
}

// What a plot of this class is held to.
pub fn Requirements.rules_for(self, id: ClassId?) -> PlotRules {
  claim never panics
  claim terminates
  claim every class in @classes {
    if class.id == id { result == class.rules }
  }

  claim if id is none {
    result.frontage == @frontage
      and result.plot_area == @plot_area
      and result.greatest_area is none
      and result.building_width == @building_width
      and result.road_width == @road_width
      and result.margins == @margins
  }

  if @class(id) is some(class) { class.rules } else { @general() }
}

pub fn Requirements.name_of(self, id: ClassId?) -> Text {
  claim every class in @classes {
    if class.id == id { result == class.name }
  }

  claim if id is none { result == "General" }

  @class(id)?.name else classes.general
}

// All that a plot can be.
pub fn Requirements.classes_and_general(self) -> List<ClassId?> {
  claim every class: ClassId? {
    result.count_of(class) == if class is some(id) and not @class_ids().has(id) { 0 } else { 1 }
  }

  @classes.map(class => some(class.id)) + [none]
}

pub fn Requirements.class_ids(self) -> List<ClassId> { @classes.map(class => class.id) }

// `offset` is measured along the side, from its west or north end.
pub data Entrance { side: Side, offset: Distance, width: Length }

pub data Layout {
  title: Text,
  width: Length,
  length: Length,
  entrance: Entrance,
  outline: Part,
  requirements: Requirements = Requirements {},
} where outline.is_sound() and outline.has_only_classes(requirements.class_ids())

pub Requirements is Json
pub Entrance is Json
pub Layout is Json { is_saved = true }

pub fn Layout.site(self) -> Rect {
  claim every x: Int, y: Int {
    result.has(x, y) == (0 <= x < @width.units and 0 <= y < @length.units)
  }

  rect_at(0, 0, @width.units, @length.units)
}

pub fn Layout.pieces(self) -> List<Piece> {
  cutting.pieces(@outline, @site(), @requirements.step_cm)
}

pub fn Layout.rects_of(self, id: PartId) -> List<Rect> {
  cutting.rects_of(id, @outline, @site(), @requirements.step_cm)
}

// The entrance as a sliver of land just outside the site, so that a road joins it as it would join
// another road.
pub fn Entrance.gate(self, site: Rect) -> Rect {
  (offset, width) = (@offset.units, @width.units)
  match @side {
    :north => rect_at(offset, -1, width, 1)
    :east => rect_at(site.x.to, offset, 1, width)
    :south => rect_at(offset, site.y.to, width, 1)
    :west => rect_at(-1, offset, 1, width)
  }
}

pub fn Layout.gate(self) -> Rect {
  // The gate leads into a piece of the site just where that piece lies on the entrance.
  claim every piece: Rect, side: Side, at: Int {
    if @holds(piece) {
      result.steps_into(piece, side, at)
        == (side == opposite(@entrance.side) and @is_entered_at(piece, at))
    }
  }

  @entrance.gate(@site())
}

spec fn Layout.holds(self, piece: Rect) -> Bool {
  0 <= piece.x.from
    and piece.x.to <= @width.units
    and 0 <= piece.y.from
    and piece.y.to <= @length.units
}

// Whether someone who comes through the entrance, this far along its side, is then on this piece.
spec fn Layout.is_entered_at(self, piece: Rect, at: Int) -> Bool {
  @entrance.offset.units <= at < @entrance.offset.units + @entrance.width.units
    and match @entrance.side {
      :north => piece.has(at, 0)
      :east => piece.has(@width.units - 1, at)
      :south => piece.has(at, @length.units - 1)
      :west => piece.has(0, at)
    }
}

pub fn Layout.is_entrance_on_site(self) -> Bool {
  spec room = if @entrance.side is :north | :south { @width } else { @length }
  claim result == (@entrance.offset.units + @entrance.width.units <= room.units)

  @entrance.offset.units + @entrance.width.units <= @site().along(@entrance.side).length()
}

pub fn as_json(layout: Layout) -> Text {
  json.encode_deep(layout) catch _ { panic("an outline is only a few levels deep") }
}
