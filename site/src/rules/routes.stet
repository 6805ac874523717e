// The links that a log shows, and which pages they lead to when some addresses are blocked.
import ./crawl { Crawl, Fetch, is_unfetched_before }

part route_lemmas

pub data Web {
  // For each page, the pages that were fetched with it as their referrer.
  links: List<List<Size>>,
  // The pages that the crawler has without following any logged link.
  entrances: List<Size>,
}

pub spec data Route { pages: List<Size> }

// A route starts at an entrance, follows logged links, and never touches a blocked page.
pub spec fn is_route_to(web: Web, blocked: [Bool], route: Route, page: Int) -> Bool {
  pages = route.pages
  pages.size > 0
    and web.entrances.has(pages[0])
    and pages[pages.size - 1] == page
    and every step in pages { step < web.links.size and blocked.get(step) == false }
    and every at in 1..pages.size { web.links[pages[at - 1]].has(pages[at]) }
}

pub spec fn has_route(web: Web, blocked: [Bool], page: Int) -> Bool {
  any route: Route { is_route_to(web, blocked, route, page) }
}

// For each page, whether it has a route in.
pub fn Web.reach(self, blocked: [Bool]) -> List<Bool> {
  require blocked.size == @links.size
  claim result.size == @links.size
  claim every page in 0..@links.size { result[page] == has_route(self, blocked, page) }

  var reached = List.filled(@links.size, false), waiting = copy @entrances
  prove every page in @entrances { has_route_if_open(self, blocked, page) } by {
    route_starts(self, blocked, page)
  }

  loop {
    // Nothing is reached or waiting without a route to it.
    invariant every page in 0..reached.size {
      if reached[page] { has_route(self, blocked, page) }
    }

    invariant every page in waiting { has_route_if_open(self, blocked, page) }

    // No entrance is forgotten, and nor is any link from a page that's reached.
    invariant every page in @entrances { is_settled(reached, blocked, page) or waiting.has(page) }
    invariant every from in 0..reached.size {
      if reached[from] {
        every page in @links[from] { is_settled(reached, blocked, page) or waiting.has(page) }
      }
    }

    page = waiting.pop() else break
    if reached[page] or blocked[page] { continue }
    reached[page] = true
    prove every next in @links[page] { has_route_if_open(self, blocked, next) } by {
      route_goes_on(self, blocked, page, next)
    }

    waiting.extend(@links[page])
  }

  prove every page in 0..reached.size {
    if has_route(self, blocked, page) { reached[page] }
  } by {
    every_route_is_reached(self, blocked, reached, page)
  }

  reached
}

// Whether the page's first fetch has no referrer.
spec fn is_seed(fetches: [Fetch], page: Int) -> Bool {
  any index, fetch in fetches {
    fetch.page == page and fetch.referrer is none and is_unfetched_before(fetches, index, page)
  }
}

// Whether the log names the page as a referrer before it shows it being fetched.
spec fn is_named_early(fetches: [Fetch], page: Int) -> Bool {
  any index, fetch in fetches {
    fetch.referrer is some(from) and from == page and is_unfetched_before(fetches, index, page)
  }
}

pub fn Web.of(crawl: Crawl) -> Web {
  claim result.links.size == crawl.pages.size
  claim every from in 0..crawl.pages.size {
    every to: Size {
      result.links[from].has(to) == crawl.fetches.any(it => it.referrer == from and it.page == to)
    }
  }

  // Too many entrances would hide a loss, so each has to have been known before any link gave it.
  claim every page in result.entrances {
    is_seed(crawl.fetches, page) or is_named_early(crawl.fetches, page)
  }

  claim every page in 0..crawl.pages.size {
    if is_seed(crawl.fetches, page) { result.entrances.has(page) }
  }

  links = links_of(crawl.fetches, crawl.pages.size)
  Web { entrances: entrances_of(crawl, links), links }
}

fn links_of(fetches: [Fetch], page_count: Size) -> List<List<Size>> {
  var links = List.filled(page_count, List<Size>())
  for fetch in fetches {
    if fetch.referrer is some(from) { links[from].push(fetch.page) }
  }

  links
}

// The entrances are the seeds, and the referrers that the crawler knew before the log shows it
// fetching them, as happens when a log starts in the middle of a crawl. Only a page's first fetch
// can make it a seed, since a later one with no referrer may be a revisit.
fn entrances_of(crawl: Crawl, links: [List<Size>]) -> List<Size> {
  first_fetches = crawl.first_fetches()
  var entrances = Set<Size>()
  for index, fetch in crawl.fetches {
    invariant every page in entrances {
      is_seed(crawl.fetches, page) or is_named_early(crawl.fetches, page)
    }

    invariant every done, it in crawl.fetches[..index] {
      if it.referrer is none and first_fetches[it.page] == done { entrances.has(it.page) }
    }

    if fetch.referrer is some(from) {
      was_fetched = first_fetches[from] is some(first) and crawl.fetches[first].at <= fetch.at
      if not was_fetched { entrances.add(from) }
    } else if first_fetches[fetch.page] == index {
      entrances.add(fetch.page)
    }
  }

  // Pages that name each other at the same instant would be left with no way in at all.
  reached = Web { links, entrances: entrances.keys() }.reach(List.filled(links.size, false))
  for index, fetch in crawl.fetches {
    invariant every page in entrances {
      is_seed(crawl.fetches, page) or is_named_early(crawl.fetches, page)
    }

    invariant every page in 0..crawl.pages.size {
      if is_seed(crawl.fetches, page) { entrances.has(page) }
    }

    from = fetch.referrer else continue
    if not reached[from] and first_fetches[from] is some(first) and first >= index {
      entrances.add(from)
    }
  }

  entrances.keys()
}
