// The part of a row that shows time. It's dragged to pan, and pinched or wheeled to zoom.
import extra/gestures
import ../state/viewport

// These are shared, since the two fingers of a pinch may land on different rows.
var pointers = gestures.Pointers.new()
var taps = gestures.Taps.new()

// Rows share their left edge but not their top, so heights are measured from the window's.
fn leveled(event: PointerEvent) -> PointerEvent { PointerEvent { ..event, y: event.client_y } }

fn move(event: PointerEvent) {
  if @pointers.move(leveled(event)) is some(motion) { viewport.follow(motion, event.width) }
}

fn lift(event: PointerEvent) {
  if @pointers.lift(leveled(event)) and @taps.is_double(leveled(event)) {
    viewport.follow(gestures.Motion { x: event.x, y: event.y, scale: 4.0 }, event.width)
  }
}

// Over the lanes, a plain turn of the wheel is left to scroll them.
fn turn(event: PointerEvent, wheel_zooms: Bool) {
  is_sideways = event.dx.abs() > event.dy.abs()
  if not (is_sideways or wheel_zooms or event.ctrl or event.meta) { return }
  event.prevent_default()
  viewport.follow(gestures.wheel(event, always_zooms: not is_sideways), event.width)
}

pub view Track(children: view(), wheel_zooms: Bool = false) {
  <div
    class="track"
    class.zoomed={viewport.is_zoomed}
    on.pointerdown={@pointers.press(leveled(event))}
    on.pointermove={move(event)}
    on.pointerup={lift(event)}
    on.pointercancel={@pointers.cancel(event)}
    on.wheel={turn(event, wheel_zooms)}
  >
    children()
  </div>
}
