// The lines that are drawn down the middle of the roads, to show how they connect.
import ./access { Frontage }
import ./geometry { Rect, Side, shared_edge }
import ./lengths { Length }

pub data Point { x: Int, y: Int }

pub fn middle_of(rect: Rect, frontage: Frontage) -> Point {
  (along, edge) = (frontage.span.middle(), rect.edge(frontage.side))
  if frontage.side is :north | :south {
    Point { x: along, y: edge }
  } else {
    Point { x: edge, y: along }
  }
}

// The middle of the edge that two rectangles share.
fn junction(from: Rect, into: Rect) -> Point? {
  for side in Side.all {
    if from.contact(side, into) is some(span) { return middle_of(from, Frontage { side, span }) }
  }

  none
}

// The nearest point on a road's centre line, which stops half the road's width short of each end.
fn onto_centre(road: Rect, point: Point) -> Point {
  half = road.narrowest() / 2
  Point {
    x: point.x.clamp(road.x.from + half, road.x.to - half),
    y: point.y.clamp(road.y.from + half, road.y.to - half),
  }
}

fn centre_line(road: Rect) -> List<Point> {
  [Point { x: road.x.from, y: road.y.from }, Point { x: road.x.to, y: road.y.to }].map(
    corner => onto_centre(road, corner)
  )
}

// The line from the middle of one road, or of the gate, into the middle of the next.
fn link(from: Rect, into: Rect) -> List<Point> {
  crossing = junction(from, into) else return []
  [onto_centre(from, crossing), crossing, onto_centre(into, crossing)]
}

// A line along each road, and one through each junction that's wide enough.
pub fn network(gate: Rect, roads: [Rect], narrowest: Length) -> List<List<Point>> {
  var lines = roads.map(centre_line)
  for index, road in roads {
    for other in [gate] + roads[..index] {
      if shared_edge(other, road) >= narrowest.units { lines.push(link(other, road)) }
    }
  }

  lines
}

// The line from the gate, along each road in turn, to the edge of the last rectangle.
pub fn drive(way: [Rect]) -> List<Point> {
  var points = List<Point>()
  for step in 1..way.size { points.append(link(way[step - 1], way[step])) }
  _ = points.pop()
  points
}
