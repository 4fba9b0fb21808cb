import ./drawn { entered, rough_layout }
import ./geometry { rect_at, shared_edge }
import ./survey

fn pairs(points: [Point]) -> List<(Int, Int)> { points.map(point => (point.x, point.y)) }

test "a centre line runs the long way" {
  expect pairs(centre_line(rect_at(0, 0, 100, 10))) == [(5, 5), (95, 5)]
  expect pairs(centre_line(rect_at(0, 0, 10, 100))) == [(5, 5), (5, 95)]
}

test "a drive keeps to the middle of the road, and stops at the plot's edge" {
  way = [rect_at(-1, 0, 1, 10), rect_at(0, 0, 100, 10), rect_at(40, 10, 20, 30)]
  expect pairs(drive(way)) == [(0, 5), (0, 5), (5, 5), (50, 5), (50, 10)]
}

test "the traced lines go through wide junctions only" {
  roads = [rect_at(0, 0, 100, 10), rect_at(40, 10, 10, 30), rect_at(98, 10, 10, 30)]
  links = traced_lines(rect_at(-1, 0, 1, 10), roads, 0.05)[3..].map(line => pairs(line))
  expect links.size == 2 and links[1] == [(45, 5), (45, 10), (45, 15)]
}

test "the way in that's drawn is a real one, and there's one to all that has access" (seed: Int) {
  layout = entered(rough_layout(seed))
  parcels = survey.survey(layout)
  connected = parcels.filter(parcel => parcel.is_connected()).map(road => road.piece.rect)
  for parcel in parcels {
    is_road = parcel.piece.is_used_as(:road)
    found = way_to(parcel, parcels, layout)
    expect (found is not none)
      == if is_road { parcel.is_connected() } else { parcel.access is :enough(_) }
    way = found else continue
    expect way[0] == layout.gate() and way[way.size - 1] == parcel.piece.rect

    last_road = if is_road { way.size - 1 } else { way.size - 2 }
    for step in 1..=last_road {
      expect connected.has(way[step])
      ends = way[step - 1..=step].map(it => Meetings(it, connected, layout.requirements.junction))
      expect ends[0].joins(ends[1])
    }

    if not is_road { expect shared_edge(way[last_road], parcel.piece.rect) > 0 }
  }
}
