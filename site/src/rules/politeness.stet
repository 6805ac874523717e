// A site feels every request, whichever worker sent it. So gaps are measured by site alone.
import ./crawl { Crawl, Fetch }

// For each fetch, the milliseconds since its site was last fetched, or none the first time.
pub fn gaps_of(crawl: Crawl) -> List<Int?> {
  claim result.size == crawl.fetches.size
  claim every index, gap in result { is_gap(crawl.fetches, index, gap) }

  fetches = crawl.fetches
  var latest = Map<Size, Size>(), gaps = List<Int?>()
  for index, fetch in fetches {
    invariant gaps.size == index and every done, gap in gaps { is_gap(fetches, done, gap) }
    invariant every site, last in latest { last < index and fetches[last].site == site }
    invariant every done in 0..index {
      latest.get(fetches[done].site) is some(last) and done <= last
    }

    gaps.push(latest.get(fetch.site).map(last => fetch.at - fetches[last].at))
    latest[fetch.site] = index
  }

  gaps
}

// A gap is the time since some earlier fetch of the site, and no fetch of the site was closer.
pub spec fn is_gap(fetches: [Fetch], index: Int, gap: Int?) -> Bool {
  require 0 <= index < fetches.size

  fetch = fetches[index]
  millis = gap else return every earlier in 0..index { fetches[earlier].site != fetch.site }
  any earlier in 0..index {
    fetches[earlier].site == fetch.site and fetch.at - fetches[earlier].at == millis
  }
    and every earlier in 0..index {
      fetches[earlier].site != fetch.site or fetch.at - fetches[earlier].at >= millis
    }
}

// For each fetch, whether it came too soon. A gap of exactly `least_gap` is polite.
pub fn hasty_fetches(crawl: Crawl, least_gap: Int) -> List<Bool> {
  claim result.size == crawl.fetches.size

  // No site is hit twice within the gap without our saying so, and no polite fetch is blamed.
  claim every index, fetch in crawl.fetches {
    result[index] == any earlier in 0..index {
      crawl.fetches[earlier].site == fetch.site and fetch.at - crawl.fetches[earlier].at < least_gap
    }
  }

  gaps_of(crawl).map(gap => gap is some(millis) and millis < least_gap)
}

// Two or more fetches of one site, each of which came too soon after the one before.
pub data Burst {
  site: Size,
  start: Int,
  end: Int,
  fetch_count: Size,
  shortest_gap: Int,
  // Each worker that has a fetch in it, even if that's only the first.
  workers: List<Size>,
  // Whether each worker kept the gap by its own clock, so that only together were they impolite.
  is_collision: Bool,
}

// The bursts are in order of site, and then of time.
pub fn bursts_of(crawl: Crawl, least_gap: Int) -> List<Burst> {
  is_hasty = hasty_fetches(crawl, least_gap)
  var bursts = List<Burst>()
  for visits in crawl.grouped(crawl.sites.size, fetch => fetch.site) {
    var first = 0
    for next in 1..=visits.size {
      if next < visits.size and is_hasty[visits[next]] { continue }
      if next - first > 1 {
        bursts.push(Burst.of(visits[first..next].map(index => crawl.fetches[index]), least_gap))
      }

      first = next
    }
  }

  bursts
}

// Whether it's listed for this worker, where none stands for all of them.
pub fn Burst.involves(self, worker: Size?) -> Bool {
  if worker is some(number) { @workers.has(number) } else { true }
}

fn Burst.of(run: [Fetch], least_gap: Int) -> Burst {
  by_worker = run.group_by(fetch => fetch.worker)
  Burst {
    site: run[0].site,
    start: run[0].at,
    end: run[run.size - 1].at,
    fetch_count: run.size,
    shortest_gap: shortest_gap(run) else panic("a burst has two fetches"),
    workers: by_worker.keys(),
    is_collision: by_worker.all((_, own) => (shortest_gap(own) else least_gap) >= least_gap),
  }
}

fn shortest_gap(run: [Fetch]) -> Int? {
  List.filled_by(max(run.size - 1, 0), at => run[at + 1].at - run[at].at).min()
}
