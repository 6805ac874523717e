// A lane from close up, where each fetch is a dot on its worker's row.
import ../rules/report { Outcome, Report }
import ./columns { Mark, lane_height }
import ./span { Span }

// With more workers than this, some share a row.
const most_rows = 6
const margin = 4.0

// Where a fetch's dot is, in the drawing's own units.
pub fn dot_center(report: Report, index: Size, span: Span) -> (F64, F64) {
  fetch = report.crawl.fetches[index]
  rows = min(report.crawl.workers.size, most_rows)
  y = margin + (lane_height - 2.0 * margin) * (F64(fetch.worker % rows) + 0.5) / F64(rows)
  (span.x_of(fetch.at), y)
}

fn point(report: Report, index: Size, span: Span) -> Text {
  (x, y) = dot_center(report, index, span)
  "{x.to_fixed(1)} {y.to_fixed(1)}"
}

// A line of no length is drawn as its round cap, which stays round however the lane is stretched.
pub fn dots(report: Report, fetches: [Size], span: Span) -> List<Mark> {
  marks = Outcome.all.map(outcome => {
    own = fetches.filter(index => report.outcomes[index] == outcome)
    Mark { outcome, path: own.map(index => "M{point(report, index, span)}h0").join("") }
  })

  marks.filter(mark => not mark.path.is_empty())
}

// A line from each hasty fetch back to the site's one before it, which may be out of view, or be by
// a worker that isn't shown.
pub fn hasty_links(report: Report, site: Size, hasty: [Size], span: Span) -> Text {
  lane = report.lanes.first_where(it => it.site == site) else panic("a site has a lane")
  links = hasty.map(index => {
    previous = lane.fetches[lane.fetches.partition_point(other => other < index) - 1]
    "M{point(report, previous, span)}L{point(report, index, span)}"
  })

  links.join("")
}
