// How each kind of piece is drawn. The drawing's units are centimetres on the ground.
import ../figures
import ../rules/centre_lines { Point }
import ../rules/geometry { Rect, rect_at }
import ../rules/parcel { Parcel }

pub view Box(of: Rect, ...rect) {
  <rect x={of.x.from} y={of.y.from} width={of.x.length()} height={of.y.length()} .../>
}

pub view Line(points: [Point], ...polyline) {
  <polyline points={points.map(point => "{point.x},{point.y}").join(" ")} .../>
}

// `lettering` is the height of ordinary text, which follows the size of the site.
pub view Shape(parcel: Parcel, name: Str, lettering: Int, ...g) {
  rect = parcel.piece.rect
  <g
    role="presentation"
    class="piece"
    class.fails={not parcel.passes()}
    class.connected={parcel.is_connected()}
    data-class={parcel.piece.class}
    ...
  >
    match parcel.piece.land {
      :used(:plot) => <Plot parcel={parcel} lettering={lettering}/>
      :used(:road) => <Box of={rect} class="land road"/>
      :used(:park) => <Park rect={rect} name={name} lettering={lettering}/>
      :left_over => <Unassigned rect={rect} note="Left over" lettering={lettering}/>
      :uncut(short_by) => {
        <Unassigned
          rect={rect}
          note="Needs {figures.metres(short_by)} m more"
          lettering={lettering}
        />
      }
    }
  </g>
}

view Plot(parcel: Parcel, lettering: Int) {
  rect = parcel.piece.rect

  <Box of={rect} class="land plot"/>
  if parcel.building is some(building) { <Box of={building} class="building"/> }

  // A plot that fails is in the colours of a fault, so its class's is kept to one corner.
  if parcel.piece.class is not none and not parcel.passes() {
    size = min(lettering, rect.narrowest().ceil_div(4))
    <Box of={rect_at(rect.x.from, rect.y.from, size, size)} class="class-mark"/>
  }

  middle = parcel.building else rect

  <text
    x={middle.x.middle()}
    y={middle.y.middle()}
    font-size={min(lettering * 5 / 4, rect.narrowest() * 2 / 5)}
  >
    "{parcel.number}"
  </text>
}

view Park(rect: Rect, name: Str, lettering: Int) {
  <Box of={rect} class="land park"/>
  for at, tree in trees_round(rect, lettering * 5 / 2) key at {
    <circle class="tree" cx={tree.x} cy={tree.y} r={lettering * (7 + at * 5 % 3) / 10}/>
  }
  <Caption within={rect} words={name} lettering={lettering}/>
}

// Spaces trees evenly along the inside of a park's edge.
fn trees_round(park: Rect, spacing: Int) -> List<Point> {
  (columns, rows) = (park.x.length() / spacing, park.y.length() / spacing)
  var trees = List<Point>()
  if min(columns, rows) < 3 { return trees }
  for row in 0..rows {
    for column in 0..columns {
      if 0 < row < rows - 1 and 0 < column < columns - 1 { continue }
      trees.push(Point {
        x: park.x.from + park.x.length() * (2 * column + 1) / (2 * columns),
        y: park.y.from + park.y.length() * (2 * row + 1) / (2 * rows),
      })
    }
  }

  trees
}

view Unassigned(rect: Rect, note: Str, lettering: Int) {
  <Box of={rect} class="land unassigned"/>
  <line class="cross" x1={rect.x.from} y1={rect.y.from} x2={rect.x.to} y2={rect.y.to}/>
  <line class="cross" x1={rect.x.from} y1={rect.y.to} x2={rect.x.to} y2={rect.y.from}/>
  <Caption within={rect} words={note} lettering={lettering}/>
}

// Words that run the long way of a rectangle, and shrink to fit in it.
pub view Caption(within: Rect, words: Str, lettering: Int, ...text) {
  (x, y) = (within.x.middle(), within.y.middle())
  longest = max(within.x.length(), within.y.length())
  size = min(lettering, min(within.narrowest() / 2, longest * 3 / (2 * words.char_count() + 2)))
  angle = if within.y.length() > within.x.length() { -90 } else { 0 }
  <text
    class="caption"
    x={x}
    y={y}
    font-size={size}
    stroke-width={size / 2}
    transform="rotate({angle} {x} {y})"
    ...
  >
    {words}
  </text>
}
