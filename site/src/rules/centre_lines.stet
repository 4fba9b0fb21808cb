// The lines that are drawn down the middle of the roads, to show how they connect.
import ./geometry { Rect, Side }
import ./junctions { Meetings }
import ./layout { Layout }
import ./lengths { Length }
import ./parcel { Parcel }
import ./roads

pub data Point { x: Int, y: Int }

pub fn on_edge(rect: Rect, side: Side, at: Int) -> Point {
  edge = rect.edge(side)
  if side is :north | :south { Point { x: at, y: edge } } else { Point { x: edge, y: at } }
}

fn middle_of_shared_edge(from: Rect, into: Rect) -> Point? {
  for side in Side.all {
    if from.contact(side, into) is some(span) { return on_edge(from, side, span.middle()) }
  }

  none
}

// The nearest point on a road's centre line, which stops half the road's width short of each end.
fn onto_centre(road: Rect, point: Point) -> Point {
  half = road.narrowest() / 2
  Point {
    x: point.x.clamp(road.x.from + half, road.x.to - half),
    y: point.y.clamp(road.y.from + half, road.y.to - half),
  }
}

fn centre_line(road: Rect) -> List<Point> {
  [Point { x: road.x.from, y: road.y.from }, Point { x: road.x.to, y: road.y.to }].map(
    corner => onto_centre(road, corner)
  )
}

// The line from the middle of one road, or of the gate, into the middle of the next.
fn link(from: Rect, into: Rect) -> List<Point> {
  crossing = middle_of_shared_edge(from, into) else return []
  [onto_centre(from, crossing), crossing, onto_centre(into, crossing)]
}

// A line along each road, and one through each junction that's wide enough.
pub fn traced_lines(gate: Rect, connected: [Rect], narrowest: Length) -> List<List<Point>> {
  var lines = connected.map(centre_line), drawn = Set<(Rect, Rect)>()
  for from in [gate] + connected {
    for into in Meetings(from, connected, narrowest).along {
      if drawn.has((into, from)) { continue }
      drawn.add((from, into))
      lines.push(link(from, into))
    }
  }

  lines
}

// The line from the gate, along each road in turn, to the edge of the last rectangle.
pub fn drive(way: [Rect]) -> List<Point> {
  var points = List<Point>()
  for step in 1..way.size { points.append(link(way[step - 1], way[step])) }
  _ = points.pop()
  points
}

// The rectangles on a way from the gate to a piece, or none if it can't be reached.
pub fn way_to(parcel: Parcel, parcels: [Parcel], layout: Layout) -> List<Rect>? {
  // Tracing again with the nearest roads first avoids most needless detours.
  gate = layout.gate()
  nearest_first = parcels
    .filter(other => other.is_connected())
    .map(road => road.piece)
    .sorted_by(road => gate.distance_to(road.rect))
  routes = roads.trace(nearest_first, gate, layout.requirements.junction)

  last =
    try nearest_first.find_where(road => road == parcel.piece or is_in_front(road.rect, parcel))
  way = [gate] + (try routes[last]).map(index => nearest_first[index].rect)
  if parcel.is_connected() { way } else { way + [parcel.piece.rect] }
}

fn is_in_front(road: Rect, parcel: Parcel) -> Bool {
  not parcel.piece.is_used_as(:road)
    and parcel.access is :enough(front)
    and parcel.piece.rect.contact(front.side, road) is some(contact)
    and contact.has(front.span.middle())
}
