import ../helpers/reports { report_of }
import ./close_up

test "a column is read out with its commonest family, even if the pointer just misses it" {
  report = report_of(["500 a/ - f", "501 a/cal/1 - f", "502 a/cal/2 - f", "510 a/x - f"])
  span = Span { start: 0.0, length: 1_000_000.0 }
  expect Probe.at(report, [0, 1, 2, 3], span, each(0.495, 0.509), 0.5)
    == Probe { fetches: [0, 1, 2], start: 500_000, end: 510_000, family: 1 }
  expect Probe.at(report, [0, 1, 2, 3], span, 0.49, 0.5) is none
}

// Each row is a time, in steps of 20 ms, and a worker. The dots' centers are read from the drawing.
test "from close up, a pointer on a dot finds a fetch that's drawn there" (rows: List<(u8, u8)>) {
  report = report_of(
    rows.map(row => "5.{Int(row.0 % 8 * 2).zero_pad(2)} a/ - f w{row.1 % 8}") + ["5 a/ - f"]
  )
  (lane, span) = (report.lanes[0].fetches, Span { start: 0.0, length: 10_000.0 })
  for index in lane {
    dot = close_up.dots(report, [index], span)[0].path
    [x, y] =
      dot[1..dot.size - 2].words().list().filter_map(it => it.to_float()) else panic("a point")
    found = Probe.at(report, lane, span, x / 1000.0, y / 44.0) else panic("a dot is there")
    expect close_up.dots(report, found.fetches, span)[0].path
      == "M{x.to_fixed(1)} {y.to_fixed(1)}h0"
  }
}
