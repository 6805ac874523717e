// Moves through the chart's marks by key. A mark is a bar or a dot, and is named by a fetch in it.
import ../rules/report { Lane, Report }
import ./columns
import ./probe { Probe }
import ./span { Span }

pub type Move = earlier | later | up | down

// The mark beside `from`, in the lane of `site`. If that lane has no such mark in view, this is its
// first, or else the first of the top lane that has any.
pub fn moved(
  report: Report,
  lanes: [Lane],
  span: Span,
  site: Size?,
  from: Size?,
  move: Move,
) -> Size? {
  all = report.crawl.fetches
  rows = lanes
    .map(lane => columns.between(report, lane.fetches, span.first(), span.last() + 1))
    .filter(fetches => not fetches.is_empty())
  number = rows.find_where(fetches => all[fetches[0]].site == site) else 0
  row = try rows.get(number)
  index = row.first_where(it => it == from) else return row[0]

  mark = Probe.of(report, row, span, index).fetches
  next = match move {
    :earlier => row.last_where(it => it < mark[0])
    :later => row.first_where(it => it > mark[mark.size - 1])
    :up | :down => {
      beside = rows.get(if move == :up { number - 1 } else { number + 1 }) else return index
      beside.min_by(it => (all[it].at - all[index].at).abs())
    }
  }

  next else index
}
