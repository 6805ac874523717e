// What's shown of one worker. A worker is its number in the crawl, and none stands for all of them.
// Each fetch has been judged against the whole log by now, so these only pick and count.
import extra/text_order
import ./crawl { Crawl }
import ./report { Lane, Report }

part worker_lemmas

// The workers in order of name, with the nameless one last.
pub fn in_order(crawl: Crawl) -> List<Size> {
  claim is_permutation(result, range_list(0, crawl.workers.size))

  // Someone who looks at each of them in turn misses no fetch, and meets none twice.
  claim every index in 0..crawl.fetches.size {
    result.count(worker => is_shown(crawl, worker, index)) == 1
  }

  keys = crawl.workers.map(name => (name.is_empty(), text_order.sort_key(name), name))
  offered = List.filled_by(keys.size, worker => Size(worker)).sorted_by(worker => keys[worker])
  prove is_permutation(offered, range_list(0, crawl.workers.size))
  prove every index in 0..crawl.fetches.size {
    offered.count(worker => is_shown(crawl, worker, index)) == 1
  } by {
    one_worker_shows(crawl, offered, index)
  }

  offered
}

pub spec fn is_shown(crawl: Crawl, worker: Size?, index: Int) -> Bool {
  crawl.fetches.get(index) is some(fetch) and (worker is none or fetch.worker == worker)
}

// How many of the worker's fetches have the wanted mark. `marks` has an item for each fetch.
pub fn count<T: Equal>(crawl: Crawl, worker: Size?, marks: [T], wanted: T) -> Size {
  require marks.size == crawl.fetches.size
  claim result == range_list(0, marks.size)
    .count(index => is_shown(crawl, worker, index) and marks[index] == wanted)
  claim if worker is none { result == marks.count(mark => mark == wanted) }

  var total = 0
  for index, fetch in crawl.fetches {
    if (worker is none or fetch.worker == worker) and marks[index] == wanted { total += 1 }
  }

  total
}

// The lanes of the sites that the worker fetched, in the report's order, with only its fetches.
pub fn lanes_of(report: Report, worker: Size?) -> List<Lane> {
  claim if worker is none { result == report.lanes } else { are_parts_of(report, worker, result) }
  claim every index: Size {
    is_drawn(result, index) == is_shown(report.crawl, worker, index)
  }

  prove every index: Size {
    is_drawn(report.lanes, index) == (index < report.crawl.fetches.size)
  } by {
    lanes_hold_every_fetch(report, index)
  }

  number = worker else return report.lanes
  proof filter_same(
    report.lanes,
    lane => lane.fetches.any(index => report.crawl.fetches[index].worker == number),
    lane => lane.fetches.any(it => is_shown(report.crawl, worker, it)),
  )
  parts = report.lanes
    .filter(lane => lane.fetches.any(index => report.crawl.fetches[index].worker == number))
    .map(lane => narrowed(report.crawl, lane, number))
  prove are_parts_of(report, worker, parts)
  prove every index: Size {
    is_drawn(parts, index)
      == (is_drawn(report.lanes, index) and is_shown(report.crawl, worker, index))
  } by {
    parts_hold_what_is_shown(report, worker, parts, index)
  }

  parts
}

fn narrowed(crawl: Crawl, lane: Lane, worker: Size) -> Lane {
  claim is_part_of(crawl, worker, result, lane)

  fetches = lane.fetches.filter(index => crawl.fetches[index].worker == worker)
  Lane { ..lane, fetches, new_pages: fetches.count(index => crawl.finds[index]) }
}

pub spec fn is_drawn(lanes: [Lane], index: Size) -> Bool {
  any lane in lanes { lane.fetches.has(index) }
}

pub spec fn are_parts_of(report: Report, worker: Size?, parts: [Lane]) -> Bool {
  visited = report.lanes.filter(lane => lane.fetches.any(it => is_shown(report.crawl, worker, it)))
  parts.size == visited.size
    and every at, part in parts { is_part_of(report.crawl, worker, part, visited[at]) }
}

pub spec fn is_part_of(crawl: Crawl, worker: Size?, part: Lane, whole: Lane) -> Bool {
  part.site == whole.site
    and part.fetches == whole.fetches.filter(index => is_shown(crawl, worker, index))
    and part.new_pages == part.fetches.count(index => crawl.finds.get(index) == true)
}
