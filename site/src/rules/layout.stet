// All that a planner enters: a site, its entrance, an outline and the requirements to meet.
import json { Json }
import ./geometry { Rect, Side, rect_at }
import ./lengths { Distance, Length }
import ./margins { Margins }
import ./outline { Part }

pub type SquareMetres = Int where 0 <= it <= 100_000
pub type Tenths = Decimal(1)
pub type Percent = Tenths where 0 <= it <= 100

// The defaults are only typical. Each state has its own rules.
pub data Requirements {
  frontage: Length = 6,
  plot_area: SquareMetres = 72,
  building_width: Length = 4,
  margins: Margins = Margins {},
  open_space: Percent = 10,
  park_width: Length = 10,
  road_width: Length = 9,
  // At half a road's width, a road that ends on the seam between two others still joins one of
  // them.
  junction: Length = 4.5,
}

// `offset` is measured along the side, from its west or north end.
pub data Entrance { side: Side, offset: Distance, width: Length }

pub data Layout {
  title: Text,
  width: Length,
  length: Length,
  entrance: Entrance,
  outline: Part,
  requirements: Requirements = Requirements {},
} where outline.is_sound()

pub Requirements is Json
pub Entrance is Json
pub Layout is Json { is_saved = true }

pub fn Layout.site(self) -> Rect { rect_at(0, 0, @width.units, @length.units) }

// The entrance as a sliver of land just outside the site, so that a road joins it as it would join
// another road.
pub fn Entrance.gate(self, site: Rect) -> Rect {
  (offset, width) = (@offset.units, @width.units)
  match @side {
    :north => rect_at(offset, -1, width, 1)
    :east => rect_at(site.x.to, offset, 1, width)
    :south => rect_at(offset, site.y.to, width, 1)
    :west => rect_at(-1, offset, 1, width)
  }
}

pub fn Layout.gate(self) -> Rect { @entrance.gate(@site()) }

pub fn Layout.is_entrance_on_site(self) -> Bool {
  @entrance.offset.units + @entrance.width.units <= @site().along(@entrance.side).length()
}

pub fn as_json(layout: Layout) -> Text {
  json.encode_deep(layout) catch _ { panic("an outline is only a few levels deep") }
}
