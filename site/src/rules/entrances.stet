// The pages that the crawler has without following any link. Too many of them would hide a
// loss, and too few would leave a logged page with no route.
import ./crawl { Crawl, Fetch, is_unfetched_before }
import ./origins { Origin, are_origins, is_certain, is_seed }
import ./routes { any_leads_to, are_links_of, is_closed, leads_to, reach_from, spread }

part entrance_lemmas

// Every certain entrance is one, and every logged page has a route. Any other entrance is named
// before its own line, and couldn't be done without, since none of the rest leads to it.
pub spec fn are_entrances(crawl: Crawl, links: [List<Size>], entrances: [Size]) -> Bool {
  every page in 0..links.size {
    if is_certain(crawl, page) { entrances.has(page) }
  }
    and every page in entrances {
      is_certain(crawl, page)
        or (is_named_early(crawl.fetches, page)
          and every other in entrances { other == page or not leads_to(links, [], other, page) })
    }
    and every fetch in crawl.fetches { any_leads_to(links, [], entrances, fetch.page) }
}

// Whether the page is a referrer on a line that no fetch of it comes before.
pub spec fn is_named_early(fetches: [Fetch], page: Int) -> Bool {
  any index, fetch in fetches {
    fetch.referrer is some(from) and from == page and is_unfetched_before(fetches, index, page)
  }
}

pub fn entrances_of(crawl: Crawl, page_origins: [Origin], links: [List<Size>]) -> List<Size> {
  proved require are_origins(crawl, page_origins) and are_links_of(crawl, links)
  claim are_entrances(crawl, links, result)
  claim every page in result { is_seed(crawl, page) or is_named_early(crawl.fetches, page) }

  certain = certain_entrances(crawl, page_origins)

  // Pages that name each other at the same instant would be left with no way in at all. One pass
  // leaves no opener that an earlier one leads to, and a pass the other way none that a later does.
  early = early_referrers(crawl, crawl.first_fetches())
  reached = reach_from(links, [], certain)
  forward = openers(links, reached, early)
  needed = openers(links, reached, forward.reversed())
  prove every page in early { any_leads_to(links, [], certain + needed, page) } by {
    reached_in_turn(links, certain + needed, forward, page)
  }

  prove every page in certain { leads_to(links, [], page, page) } by {
    routes.route_starts(links, [], page)
  }

  proof every_fetch_is_reached(crawl, page_origins, links, certain + needed, crawl.fetches.size)
  certain + needed
}

fn certain_entrances(crawl: Crawl, page_origins: [Origin]) -> List<Size> {
  proved require are_origins(crawl, page_origins)
  claim every page: Size { result.has(page) == is_certain(crawl, page) }

  var found = List<Size>()
  for page, origin in page_origins {
    if origin is :seed | :known_beforehand { found.push(page) }
  }

  found
}

// They're in the order that they're named, so a circle is entered by the first of its pages to be.
fn early_referrers(crawl: Crawl, first_fetches: [Size?]) -> List<Size> {
  proved require crawl.are_first_fetches(first_fetches)
  claim every page: Size { result.has(page) == is_named_early(crawl.fetches, page) }

  var found = List<Size>()
  for index, fetch in crawl.fetches {
    from = fetch.referrer else continue
    if (first_fetches[from] else index) >= index { found.push(from) }
  }

  found
}

// The candidates that are still out of reach when their turn comes, if each is taken as a way in.
fn openers(links: [List<Size>], take reached: List<Bool>, candidates: [Size]) -> List<Size> {
  proved require is_closed(links, [], reached) and every page in candidates { page < links.size }
  claim every page in result { candidates.has(page) and not (old reached)[page] }
  claim none_leads_forward(links, result)
  claim if none_leads_back(links, candidates) { none_leads_back(links, result) }
  claim every page in candidates { (old reached)[page] or any_leads_to(links, [], result, page) }

  var found = List<Size>()
  for done, candidate in candidates {
    invariant every page in 0..links.size {
      reached[page] == ((old reached)[page] or any_leads_to(links, [], found, page))
    }

    invariant every page in found { candidates[..done].has(page) and not (old reached)[page] }

    if reached[candidate] { continue }
    proof routes.route_starts(links, [], candidate)
    spread(links, [], edit reached, candidate)
    found.push(candidate)
  }

  found
}
