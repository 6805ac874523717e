// What's shown of one worker. A worker is its number in the crawl, and none stands for all of them.
// Each fetch has been judged against the whole log by now, so these only pick and count.
import extra/text_order
import ./crawl { Crawl }
import ./report { Lane, Report }

// The workers in order of name, with the nameless one last.
pub fn in_order(crawl: Crawl) -> List<Size> {
  claim is_permutation(result, range_list(0, crawl.workers.size))

  keys = crawl.workers.map(name => (name.is_empty(), text_order.sort_key(name), name))
  List.filled_by(keys.size, worker => Size(worker)).sorted_by(worker => keys[worker])
}

pub spec fn is_shown(crawl: Crawl, worker: Size?, index: Int) -> Bool {
  crawl.fetches.get(index) is some(fetch) and (worker is none or fetch.worker == worker)
}

// How many of the worker's fetches have the wanted mark. `marks` has an item for each fetch.
pub fn count<T: Equal>(crawl: Crawl, worker: Size?, marks: [T], wanted: T) -> Size {
  require marks.size == crawl.fetches.size
  claim result == range_list(0, marks.size)
    .count(index => is_shown(crawl, worker, index) and marks[index] == wanted)

  var total = 0
  for index, fetch in crawl.fetches {
    if (worker is none or fetch.worker == worker) and marks[index] == wanted { total += 1 }
  }

  total
}

// The lanes of the sites that the worker fetched, in the report's order, with only its fetches.
pub fn lanes_of(report: Report, worker: Size?) -> List<Lane> {
  number = worker else return report.lanes
  report.lanes
    .map(lane => narrowed(report.crawl, lane, number))
    .filter(it => not it.fetches.is_empty())
}

fn narrowed(crawl: Crawl, lane: Lane, worker: Size) -> Lane {
  fetches = lane.fetches.filter(index => crawl.fetches[index].worker == worker)
  Lane { ..lane, fetches, new_pages: fetches.count(index => crawl.finds[index]) }
}
