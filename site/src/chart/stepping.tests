import ../helpers/reports { report_of }
import ../rules/workers

// Each row is a time, a site and a worker. Some fetches share an instant, and some are out of view.
test "the keys reach every mark in view, and no other" (rows: List<(u8, u8, u8)>) {
  report =
    report_of(rows.map(row => "{row.0 % 16 * 4} s{row.1 % 4}/ - f w{row.2 % 3}") + ["20 s0/ - f"])
  span = Span { start: 16_000.0, length: each(20_000.0, 1_000_000.0) }
  worker: Size? = each(none, some(0))
  (fetches, lanes) = (report.crawl.fetches, workers.lanes_of(report, worker))
  mark_of = fetches.map(it => (it.site, it.at / 10_000))

  var reached = Set<Size>()
  var waiting = [moved(report, lanes, span, none, none, :later)].filter_map(it => it)
  while waiting.pop() is some(index) {
    if reached.has(index) { continue }
    reached.add(index)
    for move in Move.all {
      waiting.push(
        moved(report, lanes, span, fetches[index].site, index, move) else panic("a mark")
      )
    }
  }

  for index, fetch in fetches {
    is_hidden = worker is not none and fetch.worker != worker
    if is_hidden or not span.first() <= fetch.at <= span.last() {
      expect not reached.has(index)
    } else if span.is_close_up() {
      expect reached.has(index)
    } else {
      expect reached.keys().any(other => mark_of[other] == mark_of[index])
    }
  }
}
