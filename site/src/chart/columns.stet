// A lane's fetches, added up in columns of time and drawn as bars. New pages rise from the lane's
// middle line, and all other fetches hang below it.
import ../rules/report { Outcome, Report }
import ./span { Span }

pub const lane_height = 44.0
pub const middle = 22.0
const reach = 19.0

// `counts` is in the order of `Outcome.all`.
pub data Column { start: Int, counts: List<Int> }

pub fn Column.count(self, outcome: Outcome) -> Int { @counts[Int(outcome)] }

fn Column.below(self) -> Int { @counts.sum() - @count(:found) }

// The most fetches on one side of the line, in any of these columns.
pub fn peak(columns: [Column]) -> Int {
  columns.map(column => max(column.count(:found), column.below())).max() else 0
}

// Those of the fetches that are from `start` up to, but not including, `end`.
pub fn between(report: Report, fetches: [Size], start: Int, end: Int) -> [Size] {
  first = fetches.partition_point(index => report.crawl.fetches[index].at < start)
  last = fetches.partition_point(index => report.crawl.fetches[index].at < end)
  fetches[first..last]
}

// Those of the fetches that fall in a column which shows, if only in part.
pub fn in_view(report: Report, fetches: [Size], span: Span) -> [Size] {
  length = span.column_length()
  between(
    report,
    fetches,
    span.first().floor_div(length) * length,
    (span.last() / length + 1) * length,
  )
}

// Leaves out the columns that have no fetches.
pub fn add_up(report: Report, fetches: [Size], length: Int) -> List<Column> {
  var columns = List<Column>()
  for index in fetches {
    start = report.crawl.fetches[index].at / length * length
    if columns.last()?.start != start { columns.push(Column { start, counts: [0, 0, 0, 0] }) }
    columns[columns.size - 1].counts[Int(report.outcomes[index])] += 1
  }

  columns
}

// An SVG path, and the outcome that gives it its color.
pub data Mark { key outcome: Outcome, path: Text }

// A bar's height goes by the square root of its count, so that a lone fetch shows beside a flood.
pub fn bars(columns: [Column], span: Span, most: Int) -> List<Mark> {
  var marks = Outcome.all.map(outcome => Mark { outcome, path: "" })
  length = span.column_length()
  for column in columns {
    left = span.x_of(column.start)
    wide = (span.x_of(column.start + length) - left) * 0.82
    var top = middle + 0.5
    for edit mark in marks {
      count = column.count(mark.outcome)
      if count == 0 { continue }
      if mark.outcome == :found {
        mark.path.add(box(left, middle - 0.5, wide, -height(count, most)))
      } else {
        tall = height(column.below(), most) * F64(count) / F64(column.below())
        mark.path.add(box(left, top, wide, tall))
        top += tall
      }
    }
  }

  marks.filter(mark => not mark.path.is_empty())
}

fn height(count: Int, most: Int) -> F64 { max(reach * (F64(count) / F64(most)).sqrt(), 1.0) }

pub fn box(left: F64, top: F64, wide: F64, tall: F64) -> Text {
  "M{left.to_fixed(1)} {top.to_fixed(1)}h{wide.to_fixed(1)}v{tall.to_fixed(1)}h{(-wide).to_fixed(1)}z"
}

// A dot along the top of the lane, over each of these columns.
pub fn flags(columns: [Column], span: Span) -> Text {
  half = span.column_length() / 2
  columns.map(column => "M{span.x_of(column.start + half).to_fixed(1)} 4h0").join("")
}
