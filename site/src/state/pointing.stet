// Where the pointer is in the chart, or where the keys have stepped to.
import ../chart/probe { Probe }
import ../chart/span { width }
import ../chart/stepping { Move }
import ./crew
import ./inspector
import ./log
import ./viewport

// `site` is none over the curve. `across` and `down` are from 0 to 1 within the row, and `x` and
// `y` are in the window.
pub data Spot { site: Size?, across: F64, down: F64, x: F64, y: F64 }

pub var spot: Spot? = none

pub live probe = if @spot is some(it) { probe_at(it) } else { none }

fn probe_at(spot: Spot) -> Probe? {
  lane = try crew.lanes.first_where(it => it.site == spot.site)
  Probe.at(log.report, lane.fetches, viewport.shown, spot.across, spot.down)
}

// A fetch in the mark that the keys are on.
var stepped_to: Size? = none

// That mark, while it's in view.
pub live step = if @stepped_to is some(index) { step_at(index) } else { none }

pub data Step { site: Size, across: F64, probe: Probe }

fn step_at(index: Size) -> Step? {
  (fetch, span) = (log.report.crawl.fetches[index], viewport.shown)
  if not span.first() <= fetch.at <= span.last() { return none }
  lane = crew.lanes.first_where(it => it.site == fetch.site) else panic("a site has a lane")
  Step {
    site: fetch.site,
    across: span.x_of(fetch.at) / width,
    probe: Probe.of(log.report, lane.fetches, span, index),
  }
}

pub live hairline = @spot?.across else @step?.across

pub fn point_at(spot: Spot) {
  @spot = spot
  stop_stepping()
}

pub fn leave() { @spot = none }

pub fn take_step(move: Move) {
  leave()
  @stepped_to =
    stepping.moved(log.report, crew.lanes, viewport.shown, inspector.marked_site, @stepped_to, move)
  if @stepped_to is some(index) { inspector.reveal_lane(log.report.crawl.fetches[index].site) }
}

pub fn stop_stepping() { @stepped_to = none }

pub fn reset() {
  pick.stop()
  leave()
  stop_stepping()
}

// This waits to see whether the click is the first of two, which zoom instead.
pub action pick(spot: Spot) {
  restart if running

  family = probe_at(spot)?.family else return
  await sleep(300ms)
  inspector.open_family(family)
}
