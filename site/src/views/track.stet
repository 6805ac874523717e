// The part of a row that shows time. It's dragged to pan, and pinched or wheeled to zoom.
import extra/gestures
import ../state/pointing { Spot }
import ../state/viewport

// These are shared, since the two fingers of a pinch may land on different rows.
var pointers = gestures.Pointers.new()
var taps = gestures.Taps.new()

// Rows share their left edge but not their top, so heights are measured from the window's.
fn leveled(event: PointerEvent) -> PointerEvent { PointerEvent { ..event, y: event.client_y } }

fn spot_of(event: PointerEvent, site: Size?) -> Spot {
  Spot {
    site,
    across: event.x / event.width,
    down: event.y / event.height,
    x: event.client_x,
    y: event.client_y,
  }
}

fn move(event: PointerEvent, site: Size?) {
  if @pointers.move(leveled(event)) is some(motion) {
    pointing.leave()
    viewport.follow(motion, event.width)
  } else if not event.touch {
    pointing.point_at(spot_of(event, site))
  }
}

fn lift(event: PointerEvent, site: Size?) {
  if not @pointers.lift(leveled(event)) { return }
  if @taps.is_double(leveled(event)) {
    pointing.pick.stop()
    viewport.follow(gestures.Motion { x: event.x, y: event.y, scale: 4.0 }, event.width)
  } else {
    pointing.pick(spot_of(event, site))
  }
}

// Over the lanes, a plain turn of the wheel is left to scroll them.
fn turn(event: PointerEvent, wheel_zooms: Bool) {
  is_sideways = event.dx.abs() > event.dy.abs()
  if not (is_sideways or wheel_zooms or event.ctrl or event.meta) { return }
  event.prevent_default()
  viewport.follow(gestures.wheel(event, always_zooms: not is_sideways), event.width)
}

// `site` is none for the curve.
pub view Track(site: Size?, children: view()) {
  <div
    class="track"
    class.zoomed={viewport.is_zoomed}
    on.pointerdown={@pointers.press(leveled(event))}
    on.pointermove={move(event, site)}
    on.pointerup={lift(event, site)}
    on.pointercancel={@pointers.cancel(event)}
    on.pointerleave={pointing.leave()}
    on.wheel={turn(event, site is none)}
  >
    children()
    if pointing.hairline is some(across) {
      <span class="hairline" style.left="{across * 100.0}%"></span>
    }
  </div>
}
