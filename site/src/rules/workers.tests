import ../helpers/reports { crawl_of, report_of }
import ./report { Outcome }

fn ordered(names: [Text]) -> List<Text> {
  crawl = crawl_of(names.map(name => "0 a/ - f {name}"))
  in_order(crawl).map(worker => crawl.workers[worker])
}

test "workers are in order of name, with numbers by their value and the nameless one last" {
  expect ordered(["-", "w10", "w2", "null", "W3", "w2"]) == ["w2", "W3", "w10", ""]
  expect ordered(["b1-t10", "10", "b10-t1", "9", "b1-t9"])
    == ["9", "10", "b1-t9", "b1-t10", "b10-t1"]
  expect ordered(["w100000000000000000000", "w99999999999999999999"])
    == ["w99999999999999999999", "w100000000000000000000"]
}

test "names that sort alike are still two workers, in one order whichever comes first" {
  (one, other) = each(("w1", "W1"), ("w1", "w01"))
  expect ordered([one, other]).size == 2 and ordered([one, other]) == ordered([other, one])
}

test "a worker's lanes keep the log's order, and a page that another found first isn't new" {
  report = report_of([
    "0 a/ - f1 w1",
    "1 a/x a/ f2 w1",
    "2 a/y a/ f1 w2",
    "3 b/ a/ f3 w2",
    "4 b/x b/ f4 w2",
    "5 c/ b/ f5 w1",
  ])
  expect lanes_of(report, 1).map(it => (report.crawl.sites[it.site], it.fetches, it.new_pages))
    == [("a", [2], 0), ("b", [3, 4], 2)]
  expect Outcome.all.map(it => count(report.crawl, 1, report.outcomes, it)) == [2, 1, 0, 0]
}

// Each row is a time, a site, a fingerprint and a worker.
test "the workers' lanes and counts add up to the whole log's" (rows: List<(u8, u8, u8, u8)>) {
  report = report_of(
    rows.map(row => {
      (content, worker) = (["-", "f1", "f2"][Int(row.2 % 3)], ["-", "w1", "w2"][Int(row.3 % 3)])
      "{row.0 % 16} s{row.1 % 4}/ - {content} {worker}"
    }) + ["0 s0/ - f"]
  )
  (crawl, offered) = (report.crawl, in_order(report.crawl))
  expect lanes_of(report, none) == report.lanes
  for lane in report.lanes {
    parts = offered.flat_map(worker => lanes_of(report, worker)).filter(it => it.site == lane.site)
    expect parts.flat_map(it => it.fetches).sorted() == lane.fetches
    expect parts.sum(it => it.new_pages) == lane.new_pages
  }

  for outcome in Outcome.all {
    whole = report.outcomes.count(it => it == outcome)
    expect count(crawl, none, report.outcomes, outcome) == whole
    expect offered.sum(worker => count(crawl, worker, report.outcomes, outcome)) == whole
  }
}
