// Lemmas for workers.stet, which show that the workers share out the fetches among them.
part of workers

proof fn lanes_hold_every_fetch(report: Report, index: Size) {
  claim is_drawn(report.lanes, index) == (index < report.crawl.fetches.size)

  if index >= report.crawl.fetches.size { return }
  site = report.crawl.fetches[index].site
  positions = range_list(0, report.crawl.fetches.size)
  prove positions[index] == index
  proof filter_is(positions, it => report.crawl.fetches[it].site == site)
  prove any lane in report.lanes { lane.site == site }
  prove every lane in report.lanes { lane.site != site or lane.fetches.has(index) }
}

proof fn parts_hold_what_is_shown(report: Report, worker: Size?, parts: [Lane], index: Size) {
  require are_parts_of(report, worker, parts)
  claim is_drawn(parts, index)
    == (is_drawn(report.lanes, index) and is_shown(report.crawl, worker, index))

  crawl = report.crawl
  visited = report.lanes.filter(lane => lane.fetches.any(it => is_shown(crawl, worker, it)))
  prove every at, lane in visited {
    parts[at].fetches.has(index) == (lane.fetches.has(index) and is_shown(crawl, worker, index))
  } by {
    filter_is(lane.fetches, it => is_shown(crawl, worker, it))
  }

  if is_shown(crawl, worker, index) {
    prove is_drawn(visited, index) == is_drawn(report.lanes, index)
  }
}

proof fn one_worker_shows(crawl: Crawl, offered: [Size], index: Size) {
  require index < crawl.fetches.size, is_permutation(offered, range_list(0, crawl.workers.size))
  claim offered.count(worker => is_shown(crawl, worker, index)) == 1

  own = crawl.fetches[index].worker
  numbers = range_list(0, crawl.workers.size)
  proof count_differs_at(numbers, own, it => it == own, _ => false)
  prove numbers.count_of(own) == 1
  proof permutation_count_of(offered, numbers, own)
}
