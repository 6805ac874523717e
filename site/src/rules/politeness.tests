import ../helpers/reports { crawl_of }

fn bursts_in(lines: [Text], least_gap: Int) -> List<Text> {
  crawl = crawl_of(lines)
  bursts_of(crawl, least_gap).map(it => {
    blame = if it.is_collision { "together" } else { "alone" }
    "{crawl.sites[it.site]} {it.start}-{it.end} ×{it.fetch_count} gap {it.shortest_gap}, "
      + "{it.workers.size} {blame}"
  })
}

test "workers that each wait two seconds are impolite together" {
  lines: List<Text> = ["0 a/1 - f w1", "2 a/2 - f w1", "0.7 www.a/3 - f w2", "1.5 a:8080/4 - f w3"]
  expect bursts_in(lines, 1000) == ["a 0-2000 ×4 gap 500, 3 together"]
  expect bursts_in(lines, 700) == ["a 1500-2000 ×2 gap 500, 2 together"]
  expect bursts_in(lines, 500) == []
  expect bursts_in(lines, 2001) == ["a 0-2000 ×4 gap 500, 3 alone"]
}

test "a burst is listed for each worker with a fetch in it, and for no other" {
  crawl = crawl_of(["0 a/1 - f w1", "0.5 a/2 - f w2", "0.6 b/ - f w3", "9 a/3 - f w3"])
  [burst] = bursts_of(crawl, 1000) else panic("one burst")
  expect burst.involves(none) and burst.involves(0) and burst.involves(1) and not burst.involves(2)
}

test "one worker may go quickly from site to site" {
  expect bursts_in(["0 a/ - f", "0.1 b/ - f", "0.2 c/ - f", "5 a/x - f"], 1000) == []
}

test "fetches at one instant are a burst, and a pause ends it" {
  lines: List<Text> = ["0 a/1 - f", "0 a/2 - f", "0.5 b/ - f", "9 a/3 - f", "9.9 a/4 - f"]
  expect bursts_in(lines, 1000) == ["a 0-0 ×2 gap 0, 1 alone", "a 9000-9900 ×2 gap 900, 1 alone"]
}

test "the bursts hold every hasty fetch, and one more each" (rows: List<(u8, u8)>) {
  crawl = crawl_of(rows.map(((at, site)) => "{at % 30} s{site % 3}/ - f") + ["0 s0/ - f"])
  expect bursts_of(crawl, 2000).sum(burst => burst.fetch_count - 1)
    == hasty_fetches(crawl, 2000).count(is_hasty => is_hasty)
}

data Hit { second: Int, site: Int, worker: Int }

// The slow and obvious way, for a polite gap of 3 seconds. It shares nothing with the code.
fn plain_bursts(hits: [Hit]) -> List<Text> {
  var bursts = List<Text>()
  for site in 0..3 {
    var runs = List<List<Hit>>()
    for hit in hits.filter(it => it.site == site).sorted_by(it => it.second) {
      goes_on = runs.last() is some(run) and run.any(it => hit.second - it.second < 3)
      if goes_on { runs[runs.size - 1].push(hit) } else { runs.push([hit]) }
    }

    for run in runs.filter(it => it.size > 1) {
      var gap = 3, blame = "together"
      for later, hit in run {
        for earlier in run[..later] {
          gap = min(gap, hit.second - earlier.second)
          if hit.worker == earlier.worker and hit.second - earlier.second < 3 { blame = "alone" }
        }
      }

      (start, end) = (run[0].second * 1000, run[run.size - 1].second * 1000)
      workers = Set.of(run.map(it => it.worker)).size
      bursts.push("s{site} {start}-{end} ×{run.size} gap {gap * 1000}, {workers} {blame}")
    }
  }

  bursts
}

test "bursts agree with the plain rule, however a site is spelled" (rows: List<(u8, u8, u8, u8)>) {
  if rows.is_empty() { return }
  hits = rows.map(row => Hit { second: row.0 % 16, site: row.1 % 3, worker: row.2 % 3 })
  lines = List.filled_by(rows.size, at => {
    (hit, spelling) = (hits[at], rows[at].3)
    origin = ["https://", "http://", "https://www."][Int(spelling % 3)]
    port = if spelling % 2 == 0 { "" } else { ":8080" }
    "{hit.second} {origin}s{hit.site}{port}/{at} - f w{hit.worker}"
  })

  expect bursts_in(lines, 3000).sorted() == plain_bursts(hits).sorted()
}
