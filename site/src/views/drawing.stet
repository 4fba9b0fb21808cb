// A layout drawn to scale, with its roads traced from the entrance.
import ../figures
import ../rules/centre_lines { on_edge, traced_lines }
import ../rules/geometry { Rect }
import ../rules/layout { Entrance, Layout }
import ../rules/parcel { Parcel }
import ../words
import ./shapes { Box, Caption, Line, Shape }

// The height of ordinary text, in centimetres on the ground.
pub fn lettering_for(site: Rect) -> Int { max(site.x.length(), site.y.length()).ceil_div(56) }

// The site, and the border round it that holds the entrance and the dimensions.
fn with_border(site: Rect) -> Rect {
  border = lettering_for(site) * 9 / 2
  geometry.rect_at(-border, -border, site.x.length() + 2 * border, site.y.length() + 2 * border)
}

// `on.pick` is given the index of the piece that was clicked. The children are drawn on top.
pub view Drawing(layout: Layout, parcels: [Parcel], children: view(), on.pick: Int, ...svg) {
  site = layout.site()
  bounds = with_border(site)
  lettering = lettering_for(site)
  <svg
    class="drawing"
    role="img"
    aria-label="Plan of {layout.title}"
    viewBox="{bounds.x.from} {bounds.y.from} {bounds.x.length()} {bounds.y.length()}"
    ...
  >
    for index, parcel in parcels key index {
      name = words.name_of(parcel, layout.outline)
      <Shape
        parcel={parcel}
        name={name}
        lettering={lettering}
        data-name={name}
        on.click={on.pick(index)}
      />
    }
    <CentreLines layout={layout} parcels={parcels}/>
    <Box of={site} class="boundary"/>
    <Dimensions site={site} lettering={lettering}/>
    <Gate class="gate" site={site} entrance={layout.entrance}/>
    children()
    <RoadNames layout={layout} parcels={parcels} lettering={lettering}/>
  </svg>
}

view CentreLines(layout: Layout, parcels: [Parcel]) {
  connected = parcels.filter(parcel => parcel.is_connected()).map(parcel => parcel.piece.rect)

  for index, points in traced_lines(layout.gate(), connected, layout.requirements.junction)
      key index {
    <Line class="centre-line" points={points}/>
  }
}

view RoadNames(layout: Layout, parcels: [Parcel], lettering: Int) {
  for index, parcel in parcels key index {
    if not parcel.piece.is_used_as(:road) { continue }
    rect = parcel.piece.rect
    note = if parcel.is_connected() {
      "{figures.metres(parcel.width())} m"
    } else {
      "not connected"
    }
    <Caption
      class={if parcel.is_connected() { "on-road" } else { "on-cut-off-road" }}
      class.fails={not parcel.passes()}
      within={rect}
      words="{words.name_of(parcel, layout.outline)} · {note}"
      lettering={lettering}
    />
  }
}

view Dimensions(site: Rect, lettering: Int) {
  (width, length) = (site.x.length(), site.y.length())
  (gap, tick) = (lettering * 7 / 2, lettering / 2)

  <g class="dimensions" font-size={lettering} stroke-width={lettering}>
    <line x1="0" y1={-gap} x2={width} y2={-gap}/>
    <line x1={-gap} y1="0" x2={-gap} y2={length}/>
    for x in [0, width] {
      <line x1={x} y1={-gap - tick} x2={x} y2={-gap + tick}/>
    }
    for y in [0, length] {
      <line x1={-gap - tick} y1={y} x2={-gap + tick} y2={y}/>
    }
    <text x={width / 2} y={-gap}>"{figures.metres(width)} m"</text>
    <text transform="translate({-gap} {length / 2}) rotate(-90)">"{figures.metres(length)} m"</text>
    <g transform="translate({width + 2 * lettering} {-2 * lettering})">
      <polygon points="0,{-lettering} {tick},{tick} 0,0 {-tick},{tick}"/>
      <text y={lettering * 3 / 2} stroke-width="0">"N"</text>
    </g>
  </g>
}

// An opening in the boundary, with an arrow that points in through it.
pub view Gate(site: Rect, entrance: Entrance, ...g) {
  span = site.along(entrance.side).overlap(entrance.gate(site).along(entrance.side)) else return
  middle = on_edge(site, entrance.side, span.middle())
  (half, size) = (span.length() / 2, lettering_for(site))
  <g transform="translate({middle.x} {middle.y}) rotate({Int(entrance.side) * 90})" ...>
    <line x1={-half} y1="0" x2={half} y2="0"/>
    <polygon points="0,{-size / 2} {size * 5 / 4},{-size * 5 / 2} {-size * 5 / 4},{-size * 5 / 2}"/>
  </g>
}
