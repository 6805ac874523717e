// The links that a log shows, and which pages they lead to when some are blocked.
import ./crawl { Crawl, Fetch }
import ./entrances
import ./origins { Origin, are_origins, is_assumed_redirect, is_seed }

part route_lemmas

pub data Web {
  // For each page, how the crawler first came by it.
  origins: List<Origin>,
  // For each page, those that were fetched with it as their referrer, or that it's assumed to have
  // redirected to.
  links: List<List<Size>>,
  // The pages that the crawler has without following any link.
  entrances: List<Size>,
}

pub spec data Route { pages: List<Size> }

// A route follows links, and never touches a blocked page. With `[]`, none is blocked.
pub spec fn is_route(
  links: [List<Size>],
  blocked: [Bool],
  route: Route,
  from: Int,
  to: Int,
) -> Bool {
  pages = route.pages
  pages.size > 0
    and pages[0] == from
    and pages[pages.size - 1] == to
    and every step in pages { step < links.size and blocked.get(step) != true }
    and every at in 1..pages.size { links[pages[at - 1]].has(pages[at]) }
}

pub spec fn leads_to(links: [List<Size>], blocked: [Bool], from: Int, to: Int) -> Bool {
  any route: Route { is_route(links, blocked, route, from, to) }
}

pub spec fn any_leads_to(links: [List<Size>], blocked: [Bool], starts: [Size], to: Int) -> Bool {
  any from in starts { leads_to(links, blocked, from, to) }
}

pub spec fn has_route(web: Web, blocked: [Bool], page: Int) -> Bool {
  any_leads_to(web.links, blocked, web.entrances, page)
}

// For each page, whether it has a route in.
pub fn Web.reach(self, blocked: [Bool]) -> List<Bool> {
  require blocked.size == @links.size
  claim result.size == @links.size
  claim every page in 0..@links.size { result[page] == has_route(self, blocked, page) }

  reach_from(@links, blocked, @entrances)
}

// The same, given some pages that are known to have one, whose links aren't walked again.
pub fn Web.reach_beyond(self, blocked: [Bool], known: [Bool]) -> List<Bool> {
  proved require is_closed(@links, blocked, known)
  proved require every page, is_known in known {
    if is_known { has_route(self, blocked, page) }
  }

  claim result.size == @links.size
  claim every page in 0..@links.size { result[page] == has_route(self, blocked, page) }

  var reached = known.list()
  for start in @entrances { spread(@links, blocked, edit reached, start) }

  reached
}

pub spec fn has_seed_route(crawl: Crawl, web: Web, blocked: [Bool], page: Int) -> Bool {
  any from in 0..crawl.pages.size {
    is_seed(crawl, from) and leads_to(web.links, blocked, from, page)
  }
}

// For each page, whether it has a route from a seed.
pub fn reach_from_seeds(crawl: Crawl, web: Web, blocked: [Bool]) -> List<Bool> {
  proved require is_web_of(crawl, web)
  claim is_closed(web.links, blocked, result)
  claim every page in 0..web.links.size {
    result[page] == has_seed_route(crawl, web, blocked, page)
  }

  reach_from(web.links, blocked, web.entrances.filter(page => web.origins[page] == :seed))
}

pub fn reach_from(links: [List<Size>], blocked: [Bool], starts: [Size]) -> List<Bool> {
  claim is_closed(links, blocked, result)
  claim every page in 0..links.size { result[page] == any_leads_to(links, blocked, starts, page) }

  var reached = List.filled(links.size, false)
  for start in starts { spread(links, blocked, edit reached, start) }

  reached
}

// Whether `reached` has every open page that one of its pages links to.
pub spec fn is_closed(links: [List<Size>], blocked: [Bool], reached: [Bool]) -> Bool {
  reached.size == links.size and every from in 0..links.size {
    if reached[from] {
      every page in links[from] { is_settled(reached, blocked, page) }
    }
  }
}

pub spec fn is_settled(reached: [Bool], blocked: [Bool], page: Size) -> Bool {
  page < reached.size and (reached[page] or blocked.get(page) == true)
}

// Marks the pages that `start` leads to. It doesn't go through those that were marked before.
pub fn spread(links: [List<Size>], blocked: [Bool], edit reached: List<Bool>, start: Size) {
  proved require is_closed(links, blocked, reached)
  claim is_closed(links, blocked, reached)
  claim every page in 0..links.size {
    reached[page] == ((old reached)[page] or leads_to(links, blocked, start, page))
  }

  var waiting: List<Size> = [start]
  proof route_starts(links, blocked, start)
  loop {
    // Nothing is reached or waiting without a route to it.
    invariant reached.size == links.size and every page in 0..links.size {
      if (old reached)[page] {
        reached[page]
      } else if reached[page] {
        leads_to(links, blocked, start, page)
      }
    }

    invariant every page in waiting { leads_to_if_open(links, blocked, start, page) }

    // The start isn't forgotten, and nor is any link from a page that's reached.
    invariant is_settled(reached, blocked, start) or waiting.has(start)
    invariant every from in 0..reached.size {
      if reached[from] {
        every page in links[from] { is_settled(reached, blocked, page) or waiting.has(page) }
      }
    }

    page = waiting.pop() else break
    if reached[page] or blocked.get(page) == true { continue }
    reached[page] = true
    prove every next in links[page] { leads_to_if_open(links, blocked, start, next) } by {
      route_goes_on(links, blocked, start, page, next)
    }

    waiting.extend(links[page])
  }

  // Nothing is waiting now, so no route from the start can leave the pages that are reached.
  prove every page in 0..reached.size {
    if leads_to(links, blocked, start, page) { reached[page] }
  } by {
    every_route_is_reached(links, blocked, reached, start, page)
  }
}

// The links are just those in the log and the assumed redirects, and the entrances are those that
// its rule gives.
pub spec fn is_web_of(crawl: Crawl, web: Web) -> Bool {
  are_origins(crawl, web.origins)
    and are_links_of(crawl, web.links)
    and entrances.are_entrances(crawl, web.links, web.entrances)
}

pub spec fn are_links_of(crawl: Crawl, links: [List<Size>]) -> Bool {
  links.size == crawl.pages.size and every from in 0..crawl.pages.size {
    every to: Size {
      links[from].has(to)
        == (is_logged_link(crawl.fetches, from, to) or is_assumed_redirect(crawl, from, to))
    }
  }
}

pub spec fn is_logged_link(fetches: [Fetch], from: Int, to: Int) -> Bool {
  fetches.any(it => it.referrer is some(referrer) and referrer == from and it.page == to)
}

pub fn Web.of(crawl: Crawl) -> Web {
  claim is_web_of(crawl, result)

  page_origins = origins.origins_of(crawl)
  links = links_of(crawl, page_origins)
  Web {
    entrances: entrances.entrances_of(crawl, page_origins, links),
    origins: page_origins,
    links,
  }
}

fn links_of(crawl: Crawl, page_origins: [Origin]) -> List<List<Size>> {
  proved require are_origins(crawl, page_origins)
  claim are_links_of(crawl, result)

  var links = List.filled(crawl.pages.size, List<Size>())
  for done, fetch in crawl.fetches {
    invariant links.size == crawl.pages.size and every from in 0..links.size {
      every to: Size {
        links[from].has(to) == is_logged_link(crawl.fetches[..done], from, to)
      }
    }

    if fetch.referrer is some(from) { links[from].push(fetch.page) }
  }

  for page, origin in page_origins {
    invariant links.size == crawl.pages.size and every from in 0..links.size {
      every to: Size {
        links[from].has(to)
          == (is_logged_link(crawl.fetches, from, to)
            or (to < page and is_assumed_redirect(crawl, from, to)))
      }
    }

    if origin is :redirect(source) { links[crawl.fetches[source].page].push(page) }
  }

  links
}
