// Measuring each piece of a layout, and holding it to the requirements.
import ./access { Access, access_of, is_on_road }
import ./cutting { Land, Piece }
import ./geometry { Rect, Side }
import ./layout { Layout, Requirements }
import ./margins { Margins, depth_from }
import ./road_widths { is_wide_enough, is_widest, widest_rects }
import ./roads { Route, is_route }

pub const square_metre = 10_000

pub type Fault =
  | does_not_fit
  | left_over
  | cut_off
  | too_narrow
  | no_access
  | short_frontage
  | too_small
  | no_room_to_build

// A piece with what's known about it. Pieces are numbered from 1 for each use. Only a connected
// road has a `route`, and only a plot with access has a `building`. `widest` is the widest
// rectangle of road that holds a road, and is any other piece's own.
pub data Parcel {
  piece: Piece,
  number: Int,
  route: Route?,
  widest: Rect,
  access: Access,
  building: Rect?,
  faults: List<Fault>,
}

pub fn Parcel.passes(self) -> Bool { @faults.is_empty() }

// A road's width is that of the road on the ground, which may be more than its piece's.
pub fn Parcel.width(self) -> Int { @widest.narrowest() }

pub fn Parcel.building_area(self) -> Int { @building?.area() else 0 }

// What a piece is measured against. A road that's cut off gives no access, but still needs a
// margin, since it's meant to be connected in the end.
data Surroundings { roads: List<Rect>, connected: List<Rect>, required: Requirements }

pub fn survey(layout: Layout) -> List<Parcel> {
  spec all = cutting.pieces(layout.outline, layout.site())
  spec junction = layout.requirements.junction
  spec least = layout.requirements.frontage.units
  spec road_width = layout.requirements.road_width.units
  spec margins = layout.requirements.margins
  spec every_road = all.filter(piece => piece.land == :used(:road)).map(piece => piece.rect)

  // The parcels are the outline's pieces, so they cover the site exactly.
  claim result.map(parcel => parcel.piece) == all
  claim every x: Int, y: Int {
    result.count(parcel => parcel.piece.rect.has(x, y))
      == if layout.site().has(x, y) { 1 } else { 0 }
  }

  claim result.sum(parcel => parcel.piece.rect.area()) == layout.site().area()

  // The pieces of each use are numbered from 1, in the outline's order.
  claim every index, parcel in result {
    parcel.number == 1 + result[..index].count(earlier => earlier.piece.land == parcel.piece.land)
  }

  // A parcel has a route just when it's a road that can be reached from the entrance.
  claim every index, parcel in result {
    if parcel.route is some(route) {
      is_route(route, all, layout.gate(), junction) and route[route.size - 1] == index
    }
  }

  claim every route: Route {
    if is_route(route, all, layout.gate(), junction) {
      result[route[route.size - 1]].route is not none
    }
  }

  claim every parcel in result {
    if parcel.piece.land == :used(:road) { is_widest(parcel.widest, parcel.piece.rect, all) }
  }

  // A road fails for its width just when no rectangle that's all road and wide enough holds it.
  claim every parcel in result {
    if parcel.piece.land == :used(:road) {
      parcel.faults.has(:too_narrow) == not is_wide_enough(parcel.piece.rect, all, road_width)
    }
  }

  // No plot passes without its frontage on roads that are connected and wide enough.
  claim every parcel in result {
    if parcel.piece.land == :used(:plot) and parcel.passes() {
      parcel.access is :enough(front)
        and front.span.length() >= least
        and every at in front.span.from..front.span.to {
          any road in result {
            road.route is not none
              and is_wide_enough(road.piece.rect, all, road_width)
              and parcel.piece.rect.steps_into(road.piece.rect, front.side, at)
          }
        }
    }
  }

  // A parcel has access just when enough of one side is on such roads.
  claim every parcel in result {
    if parcel.access is :enough(front) {
      front.span.length() >= least
        and is_on_connected_road(
          parcel.piece.rect, front.side, front.span.from, front.span.to, result,
        )
    }
  }

  claim every parcel in result {
    every side: Side, from: Int {
      if is_on_connected_road(parcel.piece.rect, side, from, from + least, result) {
        parcel.access is :enough(_)
      }
    }
  }

  // A frontage that's too short is a real one too, and no better frontage is passed over.
  claim every parcel in result {
    if parcel.access is :too_little(best) {
      best.span.length() < least
        and is_on_connected_road(parcel.piece.rect, best.side, best.span.from, best.span.to, result)
    }
  }

  claim every parcel in result {
    every side: Side, from: Int, to: Int {
      if from < to and is_on_connected_road(parcel.piece.rect, side, from, to, result) {
        parcel.access.is_no_worse_than(
          parcel.piece.rect,
          side,
          to - from,
          layout.requirements.frontage,
        )
      }
    }
  }

  // A plot with access may build on all that its margins leave, counting every road whether it's
  // connected or not. Nothing else may be built on.
  claim every parcel in result { has_its_building(parcel, margins, every_road) }

  // Nothing is built outside its plot, or within the front margin of a road beside it.
  claim every parcel in result {
    every road in all {
      if road.land == :used(:road) { keeps_back(parcel, road.rect, margins) }
    }
  }

  claim every parcel in result { is_built_within_a_plot(parcel) }

  // A piece passes just when it should, and if it doesn't, its faults say just why.
  claim every parcel in result { is_judged_fairly(parcel, layout.requirements) }
  claim every parcel in result { has_its_faults(parcel, layout.requirements) }

  pieces = cutting.pieces(layout.outline, layout.site())
  routes = roads.trace(pieces, layout.gate(), layout.requirements.junction)
  widest = widest_rects(pieces, layout.site())
  around = Surroundings {
    roads: pieces.filter(piece => piece.is_used_as(:road)).map(piece => piece.rect),
    connected: connected_rects(pieces, routes),
    required: layout.requirements,
  }

  // The margins are kept from these, and not just from those that are connected.
  prove around.roads == every_road

  numbers = numbers_by_use(pieces)
  parcels = List.filled_by(
    pieces.size,
    at => measure(pieces[at], numbers[at], routes[at], widest[at], around),
  )
  prove every x: Int, y: Int {
    parcels.count(parcel => parcel.piece.rect.has(x, y))
      == pieces.count(piece => piece.rect.has(x, y))
  } by {
    same_cover(x, y, parcels, pieces)
  }

  prove every rect: Rect, side: Side, from: Int, to: Int {
    is_on_road(rect, side, from, to, around.connected)
      == is_on_connected_road(rect, side, from, to, parcels)
  } by {
    same_roads(rect, side, from, to, around.connected, parcels)
  }

  parcels
}

spec fn is_on_connected_road(
  rect: Rect,
  side: Side,
  from: Int,
  to: Int,
  parcels: [Parcel],
) -> Bool {
  every at in from..to {
    any road in parcels {
      road.route is not none and rect.steps_into(road.piece.rect, side, at)
    }
  }
}

proof fn same_cover(x: Int, y: Int, parcels: [Parcel], pieces: [Piece]) {
  require parcels.map(parcel => parcel.piece) == pieces
  claim parcels.count(parcel => parcel.piece.rect.has(x, y))
    == pieces.count(piece => piece.rect.has(x, y))
}

proof fn same_roads(rect: Rect, side: Side, from: Int, to: Int, rects: [Rect], parcels: [Parcel]) {
  require every road in rects {
    any it in parcels { it.route is not none and it.piece.rect == road }
  }

  require every it in parcels { it.route is none or rects.has(it.piece.rect) }
  claim is_on_road(rect, side, from, to, rects)
    == is_on_connected_road(rect, side, from, to, parcels)
}

fn connected_rects(pieces: [Piece], routes: [Route?]) -> List<Rect> {
  proved require routes.size == pieces.size
  claim every rect in result {
    any index, piece in pieces { piece.rect == rect and routes[index] is not none }
  }

  claim every index, piece in pieces { routes[index] is none or result.has(piece.rect) }

  var rects = List<Rect>()
  for index, piece in pieces {
    if routes[index] is not none { rects.push(piece.rect) }
  }

  rects
}

fn numbers_by_use(pieces: [Piece]) -> List<Int> {
  claim result.size == pieces.size
  claim every index, piece in pieces {
    result[index] == 1 + pieces[..index].count(earlier => earlier.land == piece.land)
  }

  var counts = Map<Land, Int>(), numbers = List<Int>()
  for at, piece in pieces {
    invariant every land: Land {
      (counts.get(land) else 0) == pieces[..at].count(earlier => earlier.land == land)
    }

    edit count = counts.get_or_insert(piece.land, 0)
    count += 1
    numbers.push(count)
  }

  numbers
}

fn measure(piece: Piece, number: Int, route: Route?, widest: Rect, around: Surroundings) -> Parcel {
  claim result.piece == piece and result.number == number and result.route == route
  claim result.widest == widest
  claim result.access == access_of(piece.rect, around.connected, around.required.frontage)
  claim is_judged_fairly(result, around.required) and has_its_faults(result, around.required)
  claim is_built_within_a_plot(result)
  claim has_its_building(result, around.required.margins, around.roads)
  claim every road in around.roads { keeps_back(result, road, around.required.margins) }

  required = around.required
  access = access_of(piece.rect, around.connected, required.frontage)
  building = if piece.is_used_as(:plot) and access is :enough(front) {
    required.margins.leave(piece.rect, front.side, around.roads)
  } else {
    none
  }

  faults = match piece.land {
    :used(:plot) => plot_faults(piece.rect, access, building, required)
    :used(:road) => road_faults(widest, route is not none, required)
    :used(:park) => park_faults(piece.rect, access, required)
    :left_over => [Fault.left_over]
    :uncut(_) => [Fault.does_not_fit]
  }

  Parcel { piece, number, route, widest, access, building, faults }
}

fn plot_faults(plot: Rect, access: Access, building: Rect?, required: Requirements) -> List<Fault> {
  var faults = access_faults(access)
  if plot.area() < required.plot_area * square_metre { faults.push(:too_small) }
  building_width = building?.narrowest() else 0
  if access is :enough(_) and building_width < required.building_width.units {
    faults.push(:no_room_to_build)
  }

  faults
}

fn road_faults(widest: Rect, is_connected: Bool, required: Requirements) -> List<Fault> {
  var faults = List<Fault>()
  if not is_connected { faults.push(:cut_off) }
  if widest.narrowest() < required.road_width.units { faults.push(:too_narrow) }
  faults
}

fn park_faults(park: Rect, access: Access, required: Requirements) -> List<Fault> {
  var faults = access_faults(access)
  if park.narrowest() < required.park_width.units { faults.push(:too_narrow) }
  faults
}

fn access_faults(access: Access) -> List<Fault> {
  match access {
    :enough(_) => []
    :too_little(_) => [:short_frontage]
    :landlocked => [:no_access]
  }
}

spec fn has_its_building(parcel: Parcel, margins: Margins, roads: [Rect]) -> Bool {
  if parcel.piece.land == :used(:plot) and parcel.access is :enough(front) {
    every x: Int, y: Int {
      (parcel.building is some(building) and building.has(x, y))
        == margins.allow(x, y, parcel.piece.rect, front.side, roads)
    }
  } else {
    parcel.building is none
  }
}

pub spec fn is_built_within_a_plot(parcel: Parcel) -> Bool {
  if parcel.building is some(building) {
    parcel.piece.land == :used(:plot) and building.area() <= parcel.piece.rect.area()
  }
}

spec fn keeps_back(parcel: Parcel, road: Rect, margins: Margins) -> Bool {
  plot = parcel.piece.rect
  every x: Int, y: Int, side: Side, at: Int {
    if parcel.building is some(building) and building.has(x, y) {
      plot.has(x, y)
        and (not plot.steps_into(road, side, at)
          or depth_from(side, plot, x, y) >= margins.front.units)
    }
  }
}

// A piece has each fault that it deserves, once, and no others.
pub spec fn has_its_faults(parcel: Parcel, required: Requirements) -> Bool {
  every fault: Fault {
    parcel.faults.count_of(fault) == if deserves(fault, parcel, required) { 1 } else { 0 }
  }
}

spec fn deserves(fault: Fault, parcel: Parcel, required: Requirements) -> Bool {
  (rect, land) = (parcel.piece.rect, parcel.piece.land)
  match (fault, land) {
    (:does_not_fit, :uncut(_)) | (:left_over, :left_over) => true
    (:cut_off, :used(:road)) => parcel.route is none
    (:too_narrow, :used(:road)) => not is_at_least(parcel.widest, required.road_width.units)
    (:too_narrow, :used(:park)) => not is_at_least(rect, required.park_width.units)
    (:no_access, :used(:plot | :park)) => parcel.access is :landlocked
    (:short_frontage, :used(:plot | :park)) => parcel.access is :too_little(_)
    (:too_small, :used(:plot)) => rect.area() < required.plot_area * 10_000
    (:no_room_to_build, :used(:plot)) => parcel.access is :enough(_)
      and not (parcel.building is some(building)
        and is_at_least(building, required.building_width.units))
    else => false
  }
}

// A piece passes just when it meets all that's required of its use.
spec fn is_judged_fairly(parcel: Parcel, required: Requirements) -> Bool {
  rect = parcel.piece.rect
  match parcel.piece.land {
    :used(:plot) => parcel.faults.is_empty()
      == (parcel.access is :enough(_)
        and rect.area() >= required.plot_area * 10_000
        and parcel.building is some(building)
        and is_at_least(building, required.building_width.units))
    :used(:road) => parcel.faults.is_empty()
      == (parcel.route is not none and is_at_least(parcel.widest, required.road_width.units))
    :used(:park) => parcel.faults.is_empty()
      == (parcel.access is :enough(_) and is_at_least(rect, required.park_width.units))
    :left_over => parcel.faults.has(:left_over)
    :uncut(_) => parcel.faults.has(:does_not_fit)
  }
}

pub spec fn is_at_least(rect: Rect, width: Int) -> Bool {
  rect.x.to - rect.x.from >= width and rect.y.to - rect.y.from >= width
}
