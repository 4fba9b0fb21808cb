// What's drawn over the plan to show the selected part, and the way to the piece that was picked.
import ../rules/access { Frontage }
import ../rules/centre_lines { Point, drive, way_to }
import ../rules/geometry { Rect }
import ../session
import ./shapes { Box, Line }

pub view Selection() {
  if session.selected.id != session.layout.outline.id {
    for index, rect in session.selected_rects key index { <Box of={rect} class="selected"/> }
  }

  parcel = session.parcels.get(session.picked else return) else return

  <Box of={parcel.piece.rect} class="picked"/>
  if way_to(parcel, session.parcels, session.layout) is some(way) {
    <Line class="route" points={drive(way)}/>
  }
  if not parcel.is_connected() and parcel.access.frontage() is some(frontage) {
    <Line class="frontage" points={ends_of(frontage, parcel.piece.rect)}/>
  }
}

fn ends_of(frontage: Frontage, rect: Rect) -> List<Point> {
  [frontage.span.from, frontage.span.to].map(at => centre_lines.on_edge(rect, frontage.side, at))
}
