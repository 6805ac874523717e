import ../rules/helpers { report_of }

test "a column is read out with its commonest family, even if the pointer just misses it" {
  report = report_of(["500 a/ - f", "501 a/cal/1 - f", "502 a/cal/2 - f", "510 a/x - f"])
  span = Span { start: 0.0, length: 1_000_000.0 }
  expect Probe.at(report, [0, 1, 2, 3], span, each(0.495, 0.509))
    == Probe { fetches: [0, 1, 2], start: 500_000, end: 510_000, family: 1 }
  expect Probe.at(report, [0, 1, 2, 3], span, 0.49) is none
}
