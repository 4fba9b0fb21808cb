// The measurements of the piece that was picked, below the plan.
import ../figures { dimensions, metres, square_metres }
import ../findings
import ../rules/parcel { Parcel }
import ../session
import ../words

pub view Details() {
  <section class="details" aria-label="Picked piece">
    if session.picked.map(index => session.parcels[index]) is some(parcel) {
      <Measurements parcel={parcel}/>
    } else {
      <p class="muted hint">
        "Click a plot to trace its way in from the entrance. Select a branch of the outline and "
        "turn it, or drag it elsewhere, to try another layout."
      </p>
    }
  </section>
}

view Measurements(parcel: Parcel) {
  (rect, required) = (parcel.piece.rect, session.layout.requirements)

  <header>
    <h2>{words.name_of(parcel, session.layout.outline)}</h2>
    if parcel.piece.is_used_as(:plot) and required.has_classes() {
      <span class="badge">{required.name_of(parcel.piece.class)}</span>
    }
    if parcel.passes() {
      <p class="success">
        "Passes its checks{if parcel.is_lane(required) { ", as a lane" } else { "" }}."
      </p>
    } else {
      <p class="danger">{findings.explain(parcel, session.parcels, session.layout)}</p>
    }
  </header>
  <dl>
    <div><dt>"Size"</dt><dd>"{dimensions(rect)} m"</dd></div>
    <div><dt>"Area"</dt><dd>"{square_metres(rect.area())} m²"</dd></div>
    if parcel.piece.land is :used(:plot) | :used(:park) {
      <div><dt>"Frontage"</dt><dd>{frontage_text(parcel)}</dd></div>
    }
    if parcel.building is some(building) {
      <div>
        <dt>"Left for building"</dt>
        <dd>"{dimensions(building)} m, {square_metres(building.area())} m²"</dd>
      </div>
    }
  </dl>
}

fn frontage_text(parcel: Parcel) -> Text {
  frontage = parcel.access.frontage() else return "None"
  "{metres(frontage.span.length())} m, facing {frontage.side.name}"
}
