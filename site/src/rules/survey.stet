// Measuring each piece of a layout, and holding it to the requirements.
import ./access { Access, access_of, is_on_road }
import ./classes { ClassId, PlotRules, max_classes }
import ./cutting { Land, Piece, has_class_in }
import ./geometry { Rect, Side, shared_edge }
import ./lanes { can_avoid, would_pass }
import ./layout { Layout, Requirements }
import ./lengths { Length }
import ./margins { Margins, depth_from }
import ./parks
import ./road_widths { is_wide_enough, is_roadway }
import ./roads { Route, avoids, is_route }
import ./road_facts { RoadFacts, is_lane, is_measured, lanes_among, road_facts_of }

pub const square_metre = 10_000

pub type Fault =
  | does_not_fit
  | left_over
  | cut_off
  | too_narrow
  | behind_lane
  | no_access
  | short_frontage
  | narrow_road
  | too_small
  | too_large
  | no_room_to_build

// A piece with what's known about it. Pieces are numbered from 1 for each use. Only a plot with
// access has a `building`.
pub data Parcel {
  piece: Piece,
  number: Int,
  road_facts: RoadFacts,
  access: Access,
  // The access that it would have if no road were too narrow.
  access_if_widened: Access,
  // Whether it's a park that shares enough edge with one that counts.
  adjoins_open_space: Bool,
  building: Rect?,
  faults: List<Fault>,
}

pub fn Parcel.passes(self) -> Bool { @faults.is_empty() }

pub fn Parcel.is_connected(self) -> Bool { @road_facts.is_connected() }

pub fn Parcel.width(self) -> Int { @road_facts.width() }

pub fn Parcel.is_lane(self, required: Requirements) -> Bool {
  is_lane(@piece, @road_facts.roadway, @road_facts.width_needed, required)
}

pub fn Parcel.building_area(self) -> Int { @building?.area() else 0 }

// What the pieces of one class are measured against. Only `usable` roads give access, which are
// those that are connected, pass the width check and are wide enough for that class. The others
// still need a margin, since they're meant to be mended.
type Surroundings {
  roads: List<Rect>,
  connected: List<Rect>,
  usable: List<Rect>,
  are_all_usable: Bool,
  rules: PlotRules,
}
  claim @are_all_usable == (@connected == @usable)

pub fn survey(layout: Layout) -> List<Parcel> {
  spec all = cutting.pieces(layout.outline, layout.site(), layout.requirements.step_cm)
  spec junction = layout.requirements.junction
  spec road_width = layout.requirements.road_width.units
  spec every_road = all.filter(piece => piece.land == :used(:road)).map(piece => piece.rect)

  // The parcels are the outline's pieces, so they cover the site exactly.
  claim result.map(parcel => parcel.piece) == all
  claim every x: Int, y: Int {
    result.count(parcel => parcel.piece.rect.has(x, y))
      == if layout.site().has(x, y) { 1 } else { 0 }
  }

  claim result.sum(parcel => parcel.piece.rect.area()) == layout.site().area()

  // Only a plot has a class, and it's one of the layout's.
  claim every parcel in result { has_class_in(layout.requirements.class_ids(), parcel.piece) }

  // The pieces of each use are numbered from 1, in the outline's order.
  claim every index, parcel in result {
    parcel.number == 1 + result[..index].count(earlier => earlier.piece.land == parcel.piece.land)
  }

  // A parcel has a route just when it's a road that can be reached from the entrance.
  claim every index, parcel in result {
    if parcel.road_facts.route is some(route) {
      is_route(route, all, layout.gate(), junction) and route[route.size - 1] == index
    }
  }

  claim every route: Route {
    if is_route(route, all, layout.gate(), junction) {
      result[route[route.size - 1]].road_facts.route is not none
    }
  }

  claim every parcel in result {
    if parcel.piece.land == :used(:road) {
      is_roadway(parcel.road_facts.roadway, parcel.piece.rect, all, road_width)
    }
  }

  // A road is told the least width at which it would pass.
  claim every parcel in result {
    if parcel.piece.land == :used(:road) {
      every width: Int {
        would_pass(parcel.piece.rect, width, all, layout.requirements)
          == (width >= parcel.road_facts.width_needed)
      }
    }
  }

  // It fails for its width just when no rectangle that's all road and that wide holds it.
  claim every parcel in result {
    if parcel.piece.land == :used(:road) {
      parcel.faults.has(:too_narrow)
        == not is_wide_enough(parcel.piece.rect, all, parcel.road_facts.width_needed)
    }
  }

  // A lane is a road that passes that check, though it doesn't have the general width.
  claim every parcel in result {
    parcel.is_lane(layout.requirements)
      == (parcel.piece.land == :used(:road)
        and not parcel.faults.has(:too_narrow)
        and not is_wide_enough(parcel.piece.rect, all, road_width))
  }

  // A road is reached by a lane just when it's connected, and no route to it avoids them all.
  claim every index, parcel in result {
    parcel.road_facts.is_reached_by_lane
      == (parcel.road_facts.route is not none
        and not can_avoid(
          result.map(it => it.is_lane(layout.requirements)),
          index,
          all,
          layout.gate(),
          junction,
        ))
  }

  // No road is blamed on a lane where there's none.
  claim if result.any(it => it.road_facts.is_reached_by_lane) {
    result.any(it => it.is_lane(layout.requirements))
  } by {
    spec are_lanes = result.map(it => it.is_lane(layout.requirements))
    prove every index, parcel in result {
      if parcel.road_facts.route is some(route) and not are_lanes.has(true) {
        avoids(route, are_lanes) and can_avoid(are_lanes, index, all, layout.gate(), junction)
      }
    }
  }

  // No plot is left beside a lane that's too narrow for it.
  claim every lane in result {
    every plot in all {
      if lane.is_lane(layout.requirements)
          and plot.land == :used(:plot)
          and shared_edge(lane.piece.rect, plot.rect) > 0 {
        lane.width() >= layout.requirements.rules_for(plot.class).road_width.units
      }
    }
  }

  // No plot passes without its class's frontage on roads that are connected, pass the width check
  // and are wide enough for it.
  claim every parcel in result {
    if parcel.piece.land == :used(:plot) and parcel.passes() {
      rules = layout.requirements.rules_for(parcel.piece.class)
      parcel.access is :enough(front)
        and front.span.length() >= rules.frontage.units
        and every at in front.span.from..front.span.to {
          any road in result {
            road.road_facts.route is not none
              and not road.faults.has(:too_narrow)
              and is_wide_enough(road.piece.rect, all, rules.road_width.units)
              and parcel.piece.rect.steps_into(road.piece.rect, front.side, at)
          }
        }
    }
  }

  // A parcel has access just when enough of one side is on such roads. What it would have but for
  // their widths is found in the same way, from all that are connected.
  claim every parcel in result {
    rules = layout.requirements.rules_for(parcel.piece.class)
    is_its_access(parcel.access, parcel.piece.rect, result, rules.road_width.units, rules.frontage)
  }

  claim every parcel in result {
    rules = layout.requirements.rules_for(parcel.piece.class)
    is_its_access(parcel.access_if_widened, parcel.piece.rect, result, 0, rules.frontage)
  }

  // A park passes just when a chain of parks leads to it from one that has access.
  claim every index, parcel in result {
    if parcel.piece.land == :used(:park) {
      parcel.passes()
        == parks.counts(index, all, result.map(is_park_with_access), layout.requirements.park_width)
    }
  }

  claim every parcel in result {
    parcel.adjoins_open_space
      == (parcel.piece.land == :used(:park) and any other in result {
        other.piece.land == :used(:park)
          and other.passes()
          and shared_edge(other.piece.rect, parcel.piece.rect)
            >= layout.requirements.park_width.units
      })
  }

  // A plot with access may build on all that its margins leave, counting every road whether it's
  // connected or not. Nothing else may be built on.
  claim every parcel in result {
    has_its_building(parcel, margins_of(parcel, layout.requirements), every_road)
  }

  // Nothing is built outside its plot, or within the front margin of a road beside it.
  claim every parcel in result {
    every road in all {
      if road.land == :used(:road) {
        keeps_back(parcel, road.rect, margins_of(parcel, layout.requirements))
      }
    }
  }

  claim every parcel in result { is_built_within_a_plot(parcel) }

  // A piece passes just when it should, and if it doesn't, its faults say just why.
  claim every parcel in result { is_judged_fairly(parcel, layout.requirements) }
  claim every parcel in result { has_its_faults(parcel, layout.requirements) }

  pieces = layout.pieces()
  all_facts = road_facts_of(pieces, layout.site(), layout.gate(), layout.requirements)
  prove every piece in pieces { has_class_in(layout.requirements.class_ids(), piece) }
  parcels = parcels_of(pieces, all_facts, layout.requirements)
  prove every x: Int, y: Int {
    parcels.count(parcel => parcel.piece.rect.has(x, y))
      == pieces.count(piece => piece.rect.has(x, y))
  } by {
    same_cover(x, y, parcels, pieces)
  }

  prove parcels.map(it => it.is_lane(layout.requirements))
    == lanes_among(pieces, all_facts, layout.requirements)
  prove every parcel in parcels {
    if parcel.piece.land == :used(:road) {
      is_measured(parcel.road_facts, parcel.piece.rect, all, layout.requirements)
    }
  }

  prove every lane in parcels {
    if lane.is_lane(layout.requirements) {
      would_pass(lane.piece.rect, lane.width(), all, layout.requirements)
    }
  }

  prove every road in parcels {
    every class: ClassId? {
      least = layout.requirements.rules_for(class).road_width.units
      if road.road_facts.route is not none
          and serves(road.road_facts.roadway, road.road_facts.width_needed, least) {
        not road.faults.has(:too_narrow) and is_wide_enough(road.piece.rect, all, least)
      }
    }
  }

  prove every road in all {
    if road.land == :used(:road) { every_road.has(road.rect) }
  }

  parcels
}

// Measures each piece against the roads. `survey` says what these claims mean.
fn parcels_of(pieces: [Piece], all_facts: [RoadFacts], required: Requirements) -> List<Parcel> {
  proved require all_facts.size == pieces.size
  proved require every piece in pieces { piece.class is none or piece.land == :used(:plot) }
  spec every_road = pieces.filter(piece => piece.land == :used(:road)).map(piece => piece.rect)
  claim result.map(parcel => parcel.piece) == pieces
  claim every index, parcel in result { parcel.road_facts == all_facts[index] }
  claim every index, parcel in result {
    parcel.number == 1 + result[..index].count(earlier => earlier.piece.land == parcel.piece.land)
  }

  claim every parcel in result {
    rules = required.rules_for(parcel.piece.class)
    is_its_access(parcel.access, parcel.piece.rect, result, rules.road_width.units, rules.frontage)
      and is_its_access(parcel.access_if_widened, parcel.piece.rect, result, 0, rules.frontage)
  }

  claim every index, parcel in result {
    parks.counts(index, pieces, result.map(is_park_with_access), required.park_width)
      == (parcel.piece.land == :used(:park) and parcel.passes())
  }

  claim every parcel in result {
    parcel.adjoins_open_space
      == (parcel.piece.land == :used(:park) and any other in result {
        other.piece.land == :used(:park)
          and other.passes()
          and shared_edge(other.piece.rect, parcel.piece.rect) >= required.park_width.units
      })
  }

  claim every parcel in result {
    has_its_building(parcel, margins_of(parcel, required), every_road)
  }

  claim every parcel in result {
    every road in every_road { keeps_back(parcel, road, margins_of(parcel, required)) }
  }

  claim every parcel in result { is_built_within_a_plot(parcel) }
  claim every parcel in result {
    is_judged_fairly(parcel, required) and has_its_faults(parcel, required)
  }

  // The margins are kept from these, and not just from those that are connected.
  roads = pieces.filter(piece => piece.is_used_as(:road)).map(piece => piece.rect)
  prove roads == every_road

  // General's are first, and then each class's are at its id.
  surroundings = List.filled_by(
    max_classes + 1,
    id => Surroundings(pieces, all_facts, roads, required.rules_for(ClassId.of(id))),
  )
  has_access = pieces.map(
    it => it.is_used_as(:park)
      and access_of(it.rect, surroundings[0].usable, required.frontage) is :enough(_)
  )
  adjoins = parks.adjoining(pieces, has_access, required.park_width)
  numbers = numbers_by_use(pieces)
  parcels = List.filled_by(pieces.size, at => {
    around = surroundings[pieces[at].class else 0]
    measure(pieces[at], numbers[at], all_facts[at], adjoins[at], around, required)
  })

  prove every index, parcel in parcels {
    parcel.piece == pieces[index] and parcel.road_facts == all_facts[index]
  }

  prove every parcel in parcels {
    rules = required.rules_for(parcel.piece.class)
    is_its_access(parcel.access, parcel.piece.rect, parcels, rules.road_width.units, rules.frontage)
      and is_its_access(parcel.access_if_widened, parcel.piece.rect, parcels, 0, rules.frontage)
  } by {
    spec around = surroundings[parcel.piece.class else 0]
    from_its_roads(
      parcel.access, parcel.piece.rect, around.usable, pieces, all_facts, parcels,
      around.rules.road_width.units, around.rules.frontage,
    )
    from_its_roads(
      parcel.access_if_widened,
      parcel.piece.rect,
      around.connected,
      pieces,
      all_facts,
      parcels,
      0,
      around.rules.frontage,
    )
  }

  prove has_access == parcels.map(is_park_with_access)

  parcels
}

fn Surroundings.new(
  pieces: [Piece],
  all_facts: [RoadFacts],
  roads: [Rect],
  rules: PlotRules,
) -> Surroundings {
  proved require all_facts.size == pieces.size
  claim result.roads == roads and result.rules == rules
  claim are_those_that_serve(result.connected, pieces, all_facts, 0)
  claim are_those_that_serve(result.usable, pieces, all_facts, rules.road_width.units)

  connected = connected_rects(pieces, all_facts, 0)
  usable = connected_rects(pieces, all_facts, rules.road_width.units)
  Surroundings { roads, connected, usable, are_all_usable: connected == usable, rules }
}

proof fn from_its_roads(
  access: Access,
  rect: Rect,
  rects: [Rect],
  pieces: [Piece],
  all_facts: [RoadFacts],
  parcels: [Parcel],
  least: Int,
  frontage: Length,
) {
  require parcels.size == pieces.size and all_facts.size == pieces.size
  require every index, parcel in parcels {
    parcel.piece == pieces[index] and parcel.road_facts == all_facts[index]
  }

  require are_those_that_serve(rects, pieces, all_facts, least)
  require access_of(rect, rects, frontage) returns _
  require access == access_of(rect, rects, frontage)
  claim is_its_access(access, rect, parcels, least, frontage)

  prove every side: Side, from: Int, to: Int {
    is_on_road(rect, side, from, to, rects)
      == is_on_connected_road(rect, side, from, to, parcels, least)
  }
}

spec fn margins_of(parcel: Parcel, required: Requirements) -> Margins {
  required.rules_for(parcel.piece.class).margins
}

spec fn is_park_with_access(parcel: Parcel) -> Bool {
  parcel.piece.land == :used(:park) and parcel.access is :enough(_)
}

// Only connected roads that serve a need of `road_width` count.
spec fn is_its_access(
  access: Access,
  rect: Rect,
  parcels: [Parcel],
  road_width: Int,
  least: Length,
) -> Bool {
  // Its frontage is a real one, and is called enough just when it is.
  is_real = if access is :enough(front) | :too_little(front) {
    (front.span.length() >= least.units) == (access is :enough(_))
      and is_on_connected_road(
        rect, front.side, front.span.from, front.span.to, parcels, road_width,
      )
  }

  // Access is never refused where there's enough frontage, and no better frontage is passed over.
  is_real and every side: Side, from: Int, to: Int {
    if from < to and is_on_connected_road(rect, side, from, to, parcels, road_width) {
      (to - from < least.units or access is :enough(_))
        and access.is_no_worse_than(rect, side, to - from, least)
    }
  }
}

spec fn is_on_connected_road(
  rect: Rect,
  side: Side,
  from: Int,
  to: Int,
  parcels: [Parcel],
  road_width: Int,
) -> Bool {
  every at in from..to {
    any road in parcels {
      road.road_facts.route is not none
        and serves(road.road_facts.roadway, road.road_facts.width_needed, road_width)
        and rect.steps_into(road.piece.rect, side, at)
    }
  }
}

// Whether a road passes the width check and is at least `least` wide. A `least` of 0 asks for
// neither.
spec fn serves(roadway: Rect, width_needed: Int, least: Int) -> Bool {
  least == 0 or (is_at_least(roadway, width_needed) and is_at_least(roadway, least))
}

proof fn same_cover(x: Int, y: Int, parcels: [Parcel], pieces: [Piece]) {
  require parcels.map(parcel => parcel.piece) == pieces
  claim parcels.count(parcel => parcel.piece.rect.has(x, y))
    == pieces.count(piece => piece.rect.has(x, y))
}

// The connected roads that pass the width check and are at least `least` wide, or all of them if
// that's 0.
fn connected_rects(pieces: [Piece], all_facts: [RoadFacts], least: Int) -> List<Rect> {
  proved require all_facts.size == pieces.size
  claim are_those_that_serve(result, pieces, all_facts, least)

  var rects = List<Rect>()
  for index, facts in all_facts {
    if not facts.is_connected() { continue }
    if least == 0 or facts.width() >= max(least, facts.width_needed) {
      rects.push(pieces[index].rect)
    }
  }

  rects
}

spec fn are_those_that_serve(
  rects: [Rect],
  pieces: [Piece],
  all_facts: [RoadFacts],
  least: Int,
) -> Bool {
  all_facts.size == pieces.size
    and (every rect in rects {
      any index, facts in all_facts {
        pieces[index].rect == rect
          and facts.route is not none
          and serves(facts.roadway, facts.width_needed, least)
      }
    })
    and every index, facts in all_facts {
      if facts.route is not none and serves(facts.roadway, facts.width_needed, least) {
        rects.has(pieces[index].rect)
      }
    }
}

fn numbers_by_use(pieces: [Piece]) -> List<Int> {
  claim result.size == pieces.size
  claim every index, piece in pieces {
    result[index] == 1 + pieces[..index].count(earlier => earlier.land == piece.land)
  }

  var counts = Map<Land, Int>(), numbers = List<Int>()
  for at, piece in pieces {
    invariant every land: Land {
      (counts.get(land) else 0) == pieces[..at].count(earlier => earlier.land == land)
    }

    edit count = counts.get_or_insert(piece.land, 0)
    count += 1
    numbers.push(count)
  }

  numbers
}

fn measure(
  piece: Piece,
  number: Int,
  facts: RoadFacts,
  adjoins_open_space: Bool,
  around: Surroundings,
  required: Requirements,
) -> Parcel {
  proved require around.rules == required.rules_for(piece.class)
  claim result.piece == piece and result.number == number and result.road_facts == facts
  claim result.adjoins_open_space == adjoins_open_space
  claim result.access == access_of(piece.rect, around.usable, around.rules.frontage)
  claim result.access_if_widened == access_of(piece.rect, around.connected, around.rules.frontage)
  claim is_judged_fairly(result, required) and has_its_faults(result, required)
  claim is_built_within_a_plot(result)
  claim has_its_building(result, around.rules.margins, around.roads)
  claim every road in around.roads { keeps_back(result, road, around.rules.margins) }

  rules = around.rules
  access = access_of(piece.rect, around.usable, rules.frontage)
  access_if_widened = if around.are_all_usable {
    access
  } else {
    access_of(piece.rect, around.connected, rules.frontage)
  }

  building = if piece.is_used_as(:plot) and access is :enough(front) {
    rules.margins.leave(piece.rect, front.side, around.roads)
  } else {
    none
  }

  no_way_in = access_faults(access, access_if_widened)
  faults = match piece.land {
    :used(:plot) => no_way_in + plot_faults(piece.rect, access, building, rules)
    :used(:road) => road_faults(facts, required)
    :used(:park) if adjoins_open_space => park_faults(piece.rect, required)
    :used(:park) => no_way_in + park_faults(piece.rect, required)
    :left_over => [Fault.left_over]
    :uncut(_) => [Fault.does_not_fit]
  }

  Parcel {
    piece,
    number,
    road_facts: facts,
    access,
    access_if_widened,
    adjoins_open_space,
    building,
    faults,
  }
}

fn plot_faults(plot: Rect, access: Access, building: Rect?, rules: PlotRules) -> List<Fault> {
  var faults = List<Fault>()
  if plot.area() < rules.plot_area * square_metre { faults.push(:too_small) }
  if rules.greatest_area is some(greatest) and plot.area() > greatest * square_metre {
    faults.push(:too_large)
  }

  building_width = building?.narrowest() else 0
  if access is :enough(_) and building_width < rules.building_width.units {
    faults.push(:no_room_to_build)
  }

  faults
}

fn road_faults(facts: RoadFacts, required: Requirements) -> List<Fault> {
  var faults = List<Fault>()
  width = facts.width()
  if not facts.is_connected() { faults.push(:cut_off) }
  if width < facts.width_needed { faults.push(:too_narrow) }
  if facts.is_reached_by_lane and width >= required.road_width.units { faults.push(:behind_lane) }
  faults
}

fn park_faults(park: Rect, required: Requirements) -> List<Fault> {
  if park.narrowest() < required.park_width.units { [:too_narrow] } else { [] }
}

fn access_faults(access: Access, if_widened: Access) -> List<Fault> {
  match access {
    :enough(_) => []
    _ if if_widened is :enough(_) => [:narrow_road]
    :too_little(_) => [:short_frontage]
    :landlocked => [:no_access]
  }
}

spec fn has_its_building(parcel: Parcel, margins: Margins, roads: [Rect]) -> Bool {
  if parcel.piece.land == :used(:plot) and parcel.access is :enough(front) {
    every x: Int, y: Int {
      (parcel.building is some(building) and building.has(x, y))
        == margins.allow(x, y, parcel.piece.rect, front.side, roads)
    }
  } else {
    parcel.building is none
  }
}

pub spec fn is_built_within_a_plot(parcel: Parcel) -> Bool {
  if parcel.building is some(building) {
    parcel.piece.land == :used(:plot) and building.area() <= parcel.piece.rect.area()
  }
}

spec fn keeps_back(parcel: Parcel, road: Rect, margins: Margins) -> Bool {
  plot = parcel.piece.rect
  every x: Int, y: Int, side: Side, at: Int {
    if parcel.building is some(building) and building.has(x, y) {
      plot.has(x, y)
        and (not plot.steps_into(road, side, at)
          or depth_from(side, plot, x, y) >= margins.front.units)
    }
  }
}

// A piece has each fault that it deserves, once, and no others.
pub spec fn has_its_faults(parcel: Parcel, required: Requirements) -> Bool {
  every fault: Fault {
    parcel.faults.count_of(fault) == if deserves(fault, parcel, required) { 1 } else { 0 }
  }
}

spec fn deserves(fault: Fault, parcel: Parcel, required: Requirements) -> Bool {
  (rect, land) = (parcel.piece.rect, parcel.piece.land)
  rules = required.rules_for(parcel.piece.class)
  would_have_access = parcel.access_if_widened is :enough(_)
  match (fault, land) {
    (:does_not_fit, :uncut(_)) | (:left_over, :left_over) => true
    (:cut_off, :used(:road)) => parcel.road_facts.route is none
    (:too_narrow, :used(:road)) =>
      not is_at_least(parcel.road_facts.roadway, parcel.road_facts.width_needed)
    (:behind_lane, :used(:road)) => parcel.road_facts.is_reached_by_lane
      and is_at_least(parcel.road_facts.roadway, required.road_width.units)
    (:too_narrow, :used(:park)) => not is_at_least(rect, required.park_width.units)
    (_, :used(:park)) if parcel.adjoins_open_space => false
    (:no_access, :used(:plot | :park)) => parcel.access is :landlocked and not would_have_access
    (:short_frontage, :used(:plot | :park)) =>
      parcel.access is :too_little(_) and not would_have_access
    (:narrow_road, :used(:plot | :park)) => parcel.access is not :enough(_) and would_have_access
    (:too_small, :used(:plot)) => rect.area() < rules.plot_area * 10_000
    (:too_large, :used(:plot)) =>
      rules.greatest_area is some(greatest) and rect.area() > greatest * 10_000
    (:no_room_to_build, :used(:plot)) => parcel.access is :enough(_)
      and not (parcel.building is some(building)
        and is_at_least(building, rules.building_width.units))
    else => false
  }
}

// A piece passes just when it meets all that's required of its use, and a plot of its own class.
spec fn is_judged_fairly(parcel: Parcel, required: Requirements) -> Bool {
  (rect, rules) = (parcel.piece.rect, required.rules_for(parcel.piece.class))
  match parcel.piece.land {
    :used(:plot) => parcel.faults.is_empty()
      == (parcel.access is :enough(_)
        and rect.area() >= rules.plot_area * 10_000
        and (if rules.greatest_area is some(greatest) { rect.area() <= greatest * 10_000 })
        and parcel.building is some(building)
        and is_at_least(building, rules.building_width.units))
    :used(:road) => parcel.faults.is_empty()
      == (parcel.road_facts.route is not none
        and is_at_least(parcel.road_facts.roadway, parcel.road_facts.width_needed)
        and not (parcel.road_facts.is_reached_by_lane
          and is_at_least(parcel.road_facts.roadway, required.road_width.units)))
    :used(:park) => parcel.faults.is_empty()
      == ((parcel.access is :enough(_) or parcel.adjoins_open_space)
        and is_at_least(rect, required.park_width.units))
    :left_over => parcel.faults.has(:left_over)
    :uncut(_) => parcel.faults.has(:does_not_fit)
  }
}

pub spec fn is_at_least(rect: Rect, width: Int) -> Bool {
  rect.x.to - rect.x.from >= width and rect.y.to - rect.y.from >= width
}
