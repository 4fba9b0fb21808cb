// The survey is compared with a slow model, which works from a map of the square centimetres of a
// tiny site, and shares none of the survey's geometry.
import ./centre_lines
import ./classes { PlotRules }
import ./cutting { Piece }
import ./drawn { tiny_layout, with_classes }
import ./geometry { Rect, Side }
import ./layout { Layout }
import ./lengths { Length }
import ./survey { survey }

// `cells` has the index of the piece that each square centimetre is in.
data Ground { layout: Layout, pieces: List<Piece>, cells: Map<(Int, Int), Int> }

fn ground_of(layout: Layout) -> Ground {
  pieces = layout.pieces()
  var cells = Map<(Int, Int), Int>()
  for index, piece in pieces {
    for x in piece.rect.x.from..piece.rect.x.to {
      for y in piece.rect.y.from..piece.rect.y.to { cells[(x, y)] = index }
    }
  }

  Ground { layout, pieces, cells }
}

fn with_and_without_classes(seed: Int) -> Layout {
  each(tiny_layout(seed), with_classes(tiny_layout(seed), seed))
}

fn Ground.at(self, x: Int, y: Int) -> Int? { @cells.get((x, y)) }

fn Ground.is_road(self, index: Int?) -> Bool {
  index is some(at) and @pieces[at].land == :used(:road)
}

fn Ground.is_all_road(self, west: Int, east: Int, north: Int, south: Int) -> Bool {
  for x in west..east {
    for y in north..south {
      if not @is_road(@at(x, y)) { return false }
    }
  }

  true
}

// Tries every rectangle that the piece lies within.
fn Ground.width_of(self, road: Rect) -> Int {
  var widest = 0
  for west in 0..=road.x.from {
    for east in road.x.to..=@layout.width.units {
      for north in 0..=road.y.from {
        for south in road.y.to..=@layout.length.units {
          width = min(east - west, south - north)
          if width > widest and @is_all_road(west, east, north, south) { widest = width }
        }
      }
    }
  }

  widest
}

// What's just outside each centimetre of one side, in order.
fn Ground.beyond(self, rect: Rect, side: Side) -> List<Int?> {
  (width, length) = (rect.x.to - rect.x.from, rect.y.to - rect.y.from)
  match side {
    :north => List.filled_by(width, at => @at(rect.x.from + at, rect.y.from - 1))
    :east => List.filled_by(length, at => @at(rect.x.to, rect.y.from + at))
    :south => List.filled_by(width, at => @at(rect.x.from + at, rect.y.to))
    :west => List.filled_by(length, at => @at(rect.x.from - 1, rect.y.from + at))
  }
}

// The pieces that a rectangle's own junctions run along.
fn Ground.junctions_of(self, rect: Rect) -> Set<Int> {
  least = @layout.requirements.junction.units
  var found = Set<Int>()
  for side in Side.all {
    outside = @beyond(rect, side)
    for from in 0..=outside.size - least {
      stretch = outside[from..from + least]
      if not stretch.all(index => @is_road(index)) { continue }
      for index in stretch.filter_map(it => it) { found.add(index) }
    }
  }

  found
}

fn Ground.connected(self, closed: [Int] = []) -> Set<Int> {
  joined = @pieces.map(piece => @junctions_of(piece.rect))
  var found = Set.of(@junctions_of(@layout.gate()).keys().filter(index => not closed.has(index)))
  var known = 0
  while found.size > known {
    known = found.size
    for a in 0..@pieces.size {
      for b in 0..@pieces.size {
        if closed.has(b) { continue }
        if found.has(a) and @is_road(b) and (joined[a].has(b) or joined[b].has(a)) { found.add(b) }
      }
    }
  }

  found
}

test "a road is connected just when junctions lead to it from the entrance" (seed: Int) {
  layout = tiny_layout(seed)
  connected = ground_of(layout).connected()
  for index, parcel in survey(layout) { expect parcel.is_connected() == connected.has(index) }
}

fn Ground.are_joined(self, a: Rect, b: Rect) -> Bool {
  @pieces.find_where(it => it.rect == b) is some(index) and @junctions_of(a).has(index)
    or @pieces.find_where(it => it.rect == a) is some(index) and @junctions_of(b).has(index)
}

test "the plan draws each junction once, and each way in follows them" (seed: Int) {
  layout = tiny_layout(seed)
  (ground, parcels) = (ground_of(layout), survey(layout))
  connected = parcels.filter(parcel => parcel.is_connected()).map(road => road.piece.rect)
  var junctions = 0
  for at, road in connected {
    junctions += ([layout.gate()] + connected[..at]).count(other => ground.are_joined(other, road))
  }

  lines = centre_lines.traced_lines(layout.gate(), connected, layout.requirements.junction)
  expect lines.size == connected.size + junctions
  for parcel in parcels {
    is_road = parcel.piece.land == :used(:road)
    way = centre_lines.way_to(parcel, parcels, layout) else []
    expect (way.size > 0)
      == if is_road { parcel.is_connected() } else { parcel.access is :enough(_) }
    for step in 1..way.size - Int(not is_road) {
      expect ground.are_joined(way[step - 1], way[step])
    }
  }
}

fn Ground.rules_of(self, piece: Piece) -> PlotRules {
  required = @layout.requirements
  for class in required.classes {
    if piece.class == class.id { return class.rules }
  }

  PlotRules {
    frontage: required.frontage,
    plot_area: required.plot_area,
    building_width: required.building_width,
    road_width: required.road_width,
    margins: required.margins,
  }
}

// Whether a road would pass the width check, if it were this wide.
fn Ground.passes_at(self, road: Rect, width: Int) -> Bool {
  if width >= @layout.requirements.road_width.units { return true }
  plots = Side.all
    .flat_map(side => @beyond(road, side))
    .filter_map(index => index.map(at => @pieces[at]))
    .filter(piece => piece.land == :used(:plot))
  @layout.requirements.classes.any(class => width >= class.rules.road_width.units)
    and plots.all(plot => width >= @rules_of(plot).road_width.units)
}

// The sides that have the required frontage on these roads.
fn Ground.fronts_of(self, piece: Piece, roads: [Int]) -> List<Side> {
  (rect, least) = (piece.rect, @rules_of(piece).frontage.units)
  Side.all.filter(side => {
    is_on_road = @beyond(rect, side).map(index => index is some(at) and roads.has(at))
    for from in 0..=is_on_road.size - least {
      if is_on_road[from..from + least].all(it => it) { return true }
    }

    false
  })
}

// The roads that are connected and pass the width check, with their widths.
fn Ground.passing_roads(self) -> List<(Int, Int)> {
  @connected()
    .keys()
    .map(index => (index, @width_of(@pieces[index].rect)))
    .filter(((index, width)) => @passes_at(@pieces[index].rect, width))
}

fn at_least(least: Length, roads: [(Int, Int)]) -> List<Int> {
  roads.filter(road => road.1 >= least.units).map(road => road.0)
}

test "frontage is only on connected roads that pass and are wide enough for the class" (seed: Int) {
  layout = with_and_without_classes(seed)
  ground = ground_of(layout)
  (connected, passing) = (ground.connected().keys(), ground.passing_roads())
  for parcel in survey(layout) {
    piece = parcel.piece
    usable = at_least(ground.rules_of(piece).road_width, passing)
    front = if parcel.access is :enough(it) { some(it.side) } else { none }
    expect front
      == ground.fronts_of(piece, usable).min_by(side => ground.beyond(piece.rect, side).size)
    if piece.land == :used(:plot) {
      would_have_access = not ground.fronts_of(piece, connected).is_empty()
      expect parcel.faults.has(:narrow_road) == (front is none and would_have_access)
    }
  }
}

fn Ground.is_wide_park(self, index: Int) -> Bool {
  (piece, least) = (@pieces[index], @layout.requirements.park_width.units)
  piece.land == :used(:park) and Side.all.all(side => @beyond(piece.rect, side).size >= least)
}

fn Ground.open_space(self) -> Set<Int> {
  usable = at_least(@layout.requirements.road_width, @passing_roads())
  least = @layout.requirements.park_width.units
  var found = Set<Int>(), known = -1
  while found.size > known {
    known = found.size
    for index, piece in @pieces {
      if not @is_wide_park(index) { continue }
      outside = Side.all.flat_map(side => @beyond(piece.rect, side))
      adjoins = found.keys().any(park => outside.count(it => it == park) >= least)
      if adjoins or not @fronts_of(piece, usable).is_empty() { found.add(index) }
    }
  }

  found
}

test "a park counts just when it's wide enough, and has frontage or adjoins one that counts" (
  seed: Int,
) {
  layout = with_and_without_classes(seed)
  open = ground_of(layout).open_space()
  for index, parcel in survey(layout) {
    expect (parcel.piece.land == :used(:park) and parcel.passes()) == open.has(index)
  }
}

test "the tiny layouts have each case that the model is there to check" {
  surveys = List.filled_by(200, seed => survey(tiny_layout(seed)))
  expect surveys.count(all => all.any(it => it.width() > it.piece.rect.narrowest())) >= 100
  expect surveys.count(all => all.any(it => it.faults.has(:narrow_road))) >= 20
  expect surveys.count(all => all.any(it => it.building is not none and it.passes())) >= 20
  expect surveys.count(all => all.any(it => it.adjoins_open_space and it.access is :landlocked))
    >= 20
}

test "a road is too narrow just when no wide rectangle of road holds it" (seed: Int) {
  var layout = tiny_layout(seed)
  layout.requirements.road_width = each(layout.requirements.road_width, 9)
  (ground, least) = (ground_of(layout), layout.requirements.road_width.units)
  for road in survey(layout).filter(parcel => parcel.piece.land == :used(:road)) {
    width = ground.width_of(road.piece.rect)
    expect min(width, least) <= road.width() <= width
    expect road.faults.has(:too_narrow) == (width < least)
  }
}

test "a road is told the least width at which it would pass, and fails just below it" (seed: Int) {
  layout = with_classes(tiny_layout(seed), seed)
  ground = ground_of(layout)
  for road in survey(layout).filter(parcel => parcel.piece.land == :used(:road)) {
    (rect, needed) = (road.piece.rect, road.road_facts.width_needed)
    expect ground.passes_at(rect, needed) and not ground.passes_at(rect, needed - 1)
    width = ground.width_of(rect)
    expect road.faults.has(:too_narrow) == not ground.passes_at(rect, width)
    expect road.is_lane(layout.requirements) == ground.is_lane(rect)
  }
}

fn Ground.is_lane(self, road: Rect) -> Bool {
  width = @width_of(road)
  width < @layout.requirements.road_width.units and @passes_at(road, width)
}

// With a tiny entrance and tiny junctions, the way in is often by a lane.
fn entered_narrowly(seed: Int) -> Layout {
  var layout = tiny_layout(seed)
  layout.entrance.width = 0.01
  layout.requirements.junction = 0.01
  layout.requirements.road_width = 0.03
  with_classes(layout, seed)
}

test "a road of the general width is behind a lane just when closing them all cuts it off" (
  seed: Int,
) {
  layout = each(with_classes(tiny_layout(seed), seed), entered_narrowly(seed))
  ground = ground_of(layout)
  connected = ground.connected()
  still_connected =
    ground.connected(closed: connected.keys().filter(at => ground.is_lane(ground.pieces[at].rect)))
  for index, parcel in survey(layout) {
    expect parcel.faults.has(:behind_lane)
      == (connected.has(index)
        and not still_connected.has(index)
        and ground.width_of(parcel.piece.rect) >= layout.requirements.road_width.units)
  }
}

test "the tiny layouts with classes have lanes, roads behind them, and roads that a plot spoils" {
  var lanes = 0, behind = 0, spoiled = 0
  for seed in 0..200 {
    layout = with_classes(tiny_layout(seed), seed)
    (parcels, classes) = (survey(layout), layout.requirements.classes)
    lanes += Int(parcels.any(it => it.is_lane(layout.requirements)))
    behind += Int(survey(entered_narrowly(seed)).any(it => it.faults.has(:behind_lane)))
    spoiled += Int(
      parcels.any(
        it => it.width() < it.road_facts.width_needed
          and classes.any(class => it.width() >= class.rules.road_width.units)
      )
    )
  }

  expect lanes >= 40 and behind >= 10 and spoiled >= 20
}
