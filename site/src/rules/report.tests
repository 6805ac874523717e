import ../helpers/reports { report_of }

test "each fetch has one outcome, and a find in a trap is still a find" {
  calendar = List.filled_by(40, day => "{day + 10} b/cal/{day} a/ empty")
  lines = calendar + ["1 a/ - home", "2 a/copy a/ home", "3 a/gone a/ -"]
  report = report_of(lines)
  expect Outcome.all.map(outcome => report.outcomes.count(it => it == outcome)) == [2, 1, 1, 39]
  expect report.finds == [0, 3]
  expect report.traps().map(number => report.families[number].shape.text()) == [`b/cal/{n}`]
  expect report.lanes.map(it => (report.crawl.sites[it.site], it.new_pages, it.has_trap))
    == [("b", 1, true), ("a", 1, false)]
  expect (report.start(), report.end()) == (1000, 49_000)
}
