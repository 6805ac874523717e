import ../helpers/reports { report_of }

test "the curve steps up at each find, and starts from the total so far" {
  report = report_of(["1 a/ - f1", "20 a/ - f2", "30 a/ - f2", "60 a/ - f3", "200 a/ - f4"])
  span = Span { start: 10_000.0, length: 100_000.0 }
  scale = Scale.of(report, report.finds, span)
  expect scale == Scale { low: 1, high: 3 }
  expect line(report, report.finds, span, scale) == "M0 118.0H100V63.0H500V8.0H1000"
}

test "a band is cut off at the chart's edges" {
  report = report_of(["0 a/ - f", "3600 a/ - f", "7200 a/ - f", "36000 a/ - f"])
  span = Span { start: 7_200_000.0, length: 14_400_000.0 }
  expect shade(bands(report.spells, span), 10.0) == "M0.0 0.0h250.0v10.0h-250.0z"
}
