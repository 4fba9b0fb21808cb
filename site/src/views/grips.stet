// The grips on the selected part's edges, which are dragged to set its width.
import page
import ../rules/centre_lines { on_edge }
import ../rules/geometry { Rect, Side }
import ../rules/stretching { Grip, grips }
import ../session
import ./drawing { lettering_for }

// `from` is where the pointer went down, in pixels along the way that the edge moves.
data Drag { grip: Grip, from: F64, centimetres_a_pixel: F64 }

var drag: Drag? = none

pub live is_dragging = @drag is not none

pub fn cancel() {
  @drag = none
  session.drop_preview()
}

fn position(event: PointerEvent, side: Side) -> F64 {
  if side is :north | :south { event.client_y } else { event.client_x }
}

fn begin(grip: Grip, event: PointerEvent) {
  if event.button != 0 { return }
  event.stop_propagation()
  boundary = page.rect("#plan .boundary") else return
  centimetres_a_pixel = F64(session.layout.width.units) / max(boundary.width, 1.0)
  @drag = Drag { grip, from: position(event, grip.side), centimetres_a_pixel }
}

fn follow(event: PointerEvent) {
  held = @drag else return
  pixels = position(event, held.grip.side) - held.from

  // A click with an unsteady hand shouldn't round the width.
  if pixels.abs() < 3.0 { return session.drop_preview() }
  session.preview_width(held.grip.width_after(pixels * held.centimetres_a_pixel))
}

fn finish() {
  @drag = none
  session.keep_preview()
}

pub view Grips() {
  // A grip that goes while it's held never hears the pointer being let go.
  task cancel_if_replaced {
    restart on session.selected.id

    cancel()
  }

  rect = session.focused_rect else return
  nth = session.selected_rects.find(rect) else return
  shown = if @drag is some(held) {
    List.filled(1, held.grip)
  } else {
    grips(session.layout, session.selected.id, nth)
  }

  for grip in shown { <Handle grip={grip} rect={rect}/> }
}

view Handle(grip: Grip, rect: Rect) {
  size = lettering_for(session.layout.site())
  middle = on_edge(rect, grip.side, rect.along(grip.side).middle())

  // Chromium ignores `touch-action` on a shape, and would take a finger's drag to scroll the page.
  <g
    role="presentation"
    class="grip {grip.side.name}"
    transform="translate({middle.x} {middle.y}) rotate({Int(grip.side) * 90})"
    on.touchstart.prevent={}
    on.pointerdown={begin(grip, event)}
    on.pointermove={follow(event)}
    on.pointerup={finish()}
    on.pointercancel={cancel()}
  >
    <circle r={size * 3 / 2}/>
    <rect
      x={-size * 5 / 4}
      y={-size * 2 / 5}
      width={size * 5 / 2}
      height={size * 4 / 5}
      rx={size * 2 / 5}
    />
  </g>
}
