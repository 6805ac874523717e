// The chart: a lane for each site, under the curve of new pages and an axis of time.
import extra/gestures
import extra/zoomable/buttons
import ../chart/columns { lane_height, middle }
import ../chart/curve
import ../chart/span { width }
import ../rules/report { Lane }
import ../state/log
import ../state/viewport
import ../words
import ./track { Track }

// A dry spell has to be this wide in the drawing to hold its caption.
const least_captioned = 110.0

live ticks = viewport.shown.ticks()
live bands = curve.bands(log.report.spells, viewport.shown)
live lane_shade = curve.shade(@bands, lane_height)

// All lanes share a scale, so that their bars can be compared.
live most = log.report.lanes.map(lane => columns.peak(columns_in(lane))).max() else 0

fn columns_in(lane: Lane) -> List<columns.Column> {
  fetches = columns.in_view(log.report, lane.fetches, viewport.shown)
  columns.add_up(log.report, fetches, viewport.shown.column_length())
}

pub view Timeline() {
  <section class="timeline" aria-label="Timeline">
    <div class="pinned"><Curve/><Axis/></div>
    <div
      id="lanes"
      class="lanes"
      role="group"
      aria-label="Lanes"
      tabindex="0"
      on.keydown={press(event)}
    >
      for lane in log.report.lanes row_height 44 { <SiteLane lane={lane}/> }
    </div>
    <Footer/>
  </section>
}

// The up and down arrows are left to scroll the lanes.
fn press(event: KeyEvent) {
  motion = gestures.key(event, width, lane_height) else return
  if motion.dy != 0.0 { return }
  event.prevent_default()
  viewport.follow(motion, width)
}

view Footer() {
  live period = if viewport.is_zoomed {
    words.period(viewport.shown.first(), viewport.shown.last())
  } else {
    words.period(log.report.start(), log.report.end())
  }

  <footer>
    <p>
      <b class="period">{@period}</b>
      <span class="scale">
        "A bar is {words.length(viewport.shown.column_length())}. "
        "The tallest is {words.fetches(@most)}, on a square-root scale."
      </span>
      <span class="hint wide-only">"Drag to pan. Double-click, pinch or Ctrl-scroll to zoom."</span>
    </p>
    <buttons.Buttons
      can_zoom_in={viewport.shown.can_zoom_in()}
      can_zoom_out={viewport.is_zoomed}
      on.zoom={viewport.zoom(value)}
    />
  </footer>
}

view Curve() {
  live scale = curve.Scale.of(log.report, log.report.finds, viewport.shown)
  live line = curve.line(log.report, log.report.finds, viewport.shown, @scale)

  <div class="band curve found">
    <div class="label">
      <b>"New pages found"</b>
      <small>"{(@scale.high - @scale.low).with_commas()} in view"</small>
    </div>
    <Track wheel_zooms>
      <svg
        viewBox="0 0 {width} {curve.height}"
        preserveAspectRatio="none"
        role="img"
        aria-label="The running total of new pages"
      >
        <path class="area" d="{@line}V{curve.height}H0z"/>
        <path class="shade" d={curve.shade(@bands, curve.height)}/>
        <path class="line" d={@line}/>
      </svg>
      if @scale.high > @scale.low {
        <span class="total high">{@scale.high.with_commas()}</span>
      }
      <span class="total low">{@scale.low.with_commas()}</span>
      for band in @bands {
        if band.right - band.left >= least_captioned {
          <span
            class="caption"
            style.left="{band.left / 10.0}%"
            style.width="{(band.right - band.left) / 10.0}%"
          >
            <b>"{band.hours} h"</b>" of nothing new"
          </span>
        }
      }
    </Track>
  </div>
}

view Axis() {
  <div class="band axis">
    <span class="label">"UTC"</span>
    <div class="ticks">
      for tick in @ticks {
        <span class.midnight={tick.is_midnight} style.left="{tick.x / 10.0}%">{tick.label}</span>
      }
    </div>
  </div>
}

view SiteLane(lane: Lane) {
  live name = log.report.crawl.sites[lane.site]

  <div class="band lane">
    <div class="label">
      <b class.trapped={lane.has_trap}>{@name}</b>
      <small>"{lane.new_pages.with_commas()} new of {lane.fetches.size.with_commas()}"</small>
    </div>
    <Track>
      <svg
        viewBox="0 0 {width} {lane_height}"
        preserveAspectRatio="none"
        role="img"
        aria-label="Fetches from {@name}"
      >
        <path class="shade" d={@lane_shade}/>
        <path class="rule" d="M0 {middle}H{width}"/>
        for mark in columns.bars(columns_in(lane), viewport.shown, @most) {
          <path class="bars {mark.outcome.name}" d={mark.path}/>
        }
      </svg>
    </Track>
  </div>
}
