import ../helpers/reports { report_of }

// A hundred columns of one second each.
const hundred_seconds = Span { start: 0.0, length: 100_000.0 }

test "new pages rise, the rest hang in a stack, and a quarter of the peak is half as tall" {
  report = report_of([
    "10 a/1 - f1",
    "20 a/2 - f1",
    "20.1 a/3 - f1",
    "20.2 a/4 - f1",
    "20.999 a/5 - -",
  ])
  columns = add_up(report, report.lanes[0].fetches, 1000)
  expect columns.map(it => (it.start, it.counts))
    == [(10_000, [1, 0, 0, 0]), (20_000, [0, 3, 1, 0])]
  expect bars(columns, hundred_seconds, peak(columns)) == [
    Mark { outcome: :found, path: "M100.0 21.5h8.2v-9.5h-8.2z" },
    Mark { outcome: :repeated, path: "M200.0 22.5h8.2v14.3h-8.2z" },
    Mark { outcome: :blank, path: "M200.0 36.8h8.2v4.8h-8.2z" },
  ]
}

test "a column that's half in view is counted whole" {
  report = report_of(["9.9 a/ - f", "10.1 a/ - f", "110.9 a/ - f", "111 a/ - f"])
  expect in_view(report, [0, 1, 2, 3], Span { start: 10_500.0, length: 100_000.0 }) == [1, 2]
}
