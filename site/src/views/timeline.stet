// The chart: a lane for each site, under the curve of new pages and an axis of time.
import extra/gestures
import extra/zoomable/buttons
import ../chart/columns { lane_height }
import ../chart/curve
import ../chart/span { width }
import ../chart/stepping { Move }
import ../state/crew
import ../state/inspector
import ../state/log
import ../state/pointing
import ../state/spotlight
import ../state/viewport
import ../words
import ./curve_row { Curve }
import ./lane { SiteLane }
import ./readout { Readout, StepReadout }

live ticks = viewport.shown.ticks()
live bands = curve.bands(log.report.spells, viewport.shown)
live lane_shade = curve.shade(@bands, lane_height)

pub view Timeline() {
  <section id="timeline" class="timeline" aria-label="Timeline">
    <div class="pinned"><Curve bands={@bands}/><Axis/></div>
    <div
      id="lanes"
      class="lanes"
      role="group"
      aria-label="Lanes"
      tabindex="0"
      on.keydown={press(event)}
      on.blur={pointing.stop_stepping()}
    >
      for it in crew.lanes row_height 44 { <SiteLane lane={it} shade={@lane_shade}/> }
    </div>
    <Footer/>
    <Readout/>
    <StepReadout/>
  </section>
}

table move_for(key: Str) -> Move? {
  "ArrowLeft"  => :earlier
  "ArrowRight" => :later
  "ArrowUp"    => :up
  "ArrowDown"  => :down
  else         => none
}

fn press(event: KeyEvent) {
  if event.shift
      and not (event.ctrl or event.alt or event.meta)
      and move_for(event.key) is some(move) {
    event.prevent_default()
    pointing.take_step(move)
  } else if event.key == "Enter" and pointing.step is some(step) {
    inspector.open_family(step.probe.family)
  } else if event.key == "Escape" {
    pointing.stop_stepping()
  } else {
    pan_or_zoom(event)
  }
}

// The up and down arrows are left to scroll the lanes.
fn pan_or_zoom(event: KeyEvent) {
  motion = gestures.key(event, width, lane_height) else return
  if motion.dy != 0.0 { return }
  event.prevent_default()
  viewport.follow(motion, width)
}

view Footer() {
  live period = if viewport.is_zoomed {
    words.period(viewport.shown.first(), viewport.shown.last())
  } else {
    words.period(log.report.start(), log.report.end())
  }

  <footer>
    <p>
      <b class="period">{@period}</b>
      <span class="scale">
        if viewport.shown.is_close_up() {
          "A dot is a fetch, on its worker's row. Red lines are gaps that were too short."
        } else {
          "A bar is {words.length(viewport.shown.column_length())}. "
          "The tallest is {words.fetches(lane.tallest)}, on a square-root scale."
        }
      </span>
      match spotlight.shown {
        :everything => <span class="hint wide-only">
          "Drag to pan. Double-click, pinch or Ctrl-scroll to zoom. "
          "In the lanes, Shift and the arrow keys read each bar or dot."
        </span>
        :lost(_) => <b class="hint">
          "The bright fetches are those that this exclusion would remove."
        </b>
        :kept(_) => <b class="hint">"The faded fetches are those that your exclusions remove."</b>
      }
    </p>
    <buttons.Buttons
      can_zoom_in={viewport.shown.can_zoom_in()}
      can_zoom_out={viewport.is_zoomed}
      on.zoom={viewport.zoom(value)}
    />
  </footer>
}

view Axis() {
  <div class="band axis">
    <span class="label">"UTC"</span>
    <div class="ticks">
      for tick in @ticks {
        <div class="tick" class.midnight={tick.is_midnight} style.left="{tick.x / 10.0}%">
          <span>{tick.label}</span>
        </div>
      }
    </div>
  </div>
}
