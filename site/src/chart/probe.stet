// What's under the pointer in a lane.
import ../rules/report { Report }
import ./close_up
import ./columns { lane_height }
import ./span { Span, width }

// The pointer may miss a mark by this share of the chart's width.
const slack = 0.008

pub data Probe {
  // One fetch from close up, and otherwise those of a column. There's at least one.
  fetches: List<Size>,
  start: Int,
  end: Int,
  // The family that most of them belong to.
  family: Size,
}

// `across` runs from 0 at the chart's left edge to 1 at its right, and `down` from the lane's top.
pub fn Probe.at(report: Report, lane: [Size], span: Span, across: F64, down: F64) -> Probe? {
  all = report.crawl.fetches
  pointed = span.time_at(across)
  near = columns.between(report, lane, span.time_at(across - slack), span.time_at(across + slack))
  if span.is_close_up() {
    index = try near.min_by(it => {
      (x, y) = close_up.dot_center(report, it, span)
      (x - across * width).hypot(y - down * lane_height)
    })

    return Probe.of(report, lane, span, index)
  }

  // A bar that's right under the pointer wins over a nearer fetch in the next one.
  length = span.column_length()
  nearest = near.min_by(index => (all[index].at - pointed).abs())
  column_at(report, lane, pointed, length)
    else try column_at(report, lane, all[try nearest].at, length)
}

// The dot or the bar in which one of the lane's fetches is drawn.
pub fn Probe.of(report: Report, lane: [Size], span: Span, index: Size) -> Probe {
  fetch = report.crawl.fetches[index]
  if span.is_close_up() {
    return Probe { fetches: [index], start: fetch.at, end: fetch.at, family: fetch.family }
  }

  column_at(report, lane, fetch.at, span.column_length()) else panic("the fetch is in the lane")
}

fn column_at(report: Report, lane: [Size], at: Int, length: Int) -> Probe? {
  start = at.floor_div(length) * length
  fetches = columns.between(report, lane, start, start + length)
  by_family = fetches.group_by(index => report.crawl.fetches[index].family)
  families = by_family.keys()
  family = try families.max_by(number => by_family[number].size)
  Probe { fetches, start, end: start + length, family }
}
