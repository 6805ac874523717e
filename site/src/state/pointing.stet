// Where the pointer is in the chart.
import ../chart/probe { Probe }
import ./inspector
import ./log
import ./viewport

// `site` is none over the curve. `across` and `down` are from 0 to 1 within the row, and `x` and
// `y` are in the window.
pub data Spot { site: Size?, across: F64, down: F64, x: F64, y: F64 }

pub var spot: Spot? = none

pub live probe = if @spot is some(it) { probe_at(it) } else { none }

fn probe_at(place: Spot) -> Probe? {
  lane = try log.report.lanes.first_where(it => it.site == place.site)
  Probe.at(log.report, lane.fetches, viewport.shown, place.across, place.down)
}

pub fn point_at(place: Spot) { @spot = place }

pub fn leave() { @spot = none }

pub fn reset() {
  pick.stop()
  leave()
}

// This waits to see whether the click is the first of two, which zoom instead.
pub action pick(place: Spot) {
  restart if running

  family = probe_at(place)?.family else return
  await sleep(300ms)
  inspector.open_family(family)
}
