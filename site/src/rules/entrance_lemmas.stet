// The steps of the proof that there are enough entrances, and no more.
part of entrances

spec fn none_leads_forward(links: [List<Size>], pages: [Size]) -> Bool {
  every later in 0..pages.size {
    every earlier in 0..later { not leads_to(links, [], pages[earlier], pages[later]) }
  }
}

spec fn none_leads_back(links: [List<Size>], pages: [Size]) -> Bool {
  every later in 0..pages.size {
    every earlier in 0..later { not leads_to(links, [], pages[later], pages[earlier]) }
  }
}

// A fetch is of a page that's a certain entrance or has been fetched before. Or it follows a link,
// or an assumed redirect, from a page that has been fetched before or is named early.
proof fn every_fetch_is_reached(
  crawl: Crawl,
  page_origins: [Origin],
  links: [List<Size>],
  starts: [Size],
  count: Int,
) {
  require are_origins(crawl, page_origins)
  require are_links_of(crawl, links) and 0 <= count <= crawl.fetches.size
  require every page in 0..links.size {
    if is_seed(crawl, page) or is_named_early(crawl.fetches, page) {
      any_leads_to(links, [], starts, page)
    }
  }

  claim every index in 0..count { any_leads_to(links, [], starts, crawl.fetches[index].page) }

  if count > 0 {
    every_fetch_is_reached(crawl, page_origins, links, starts, count - 1)
    fetch = crawl.fetches[count - 1]
    if fetch.referrer is some(from) {
      reached_by_link(links, starts, from, fetch.page)
    } else if is_unfetched_before(crawl.fetches, count - 1, fetch.page)
        and not is_certain(crawl, fetch.page) {
      :redirect(source) = page_origins[fetch.page] else return

      // The redirect is from a fetch that comes before this one, and so has a route already.
      reached_by_link(links, starts, crawl.fetches[source].page, fetch.page)
    }
  }
}

proof fn reached_by_link(links: [List<Size>], starts: [Size], from: Size, to: Size) {
  require from < links.size and to < links.size and links[from].has(to)
  require any_leads_to(links, [], starts, from)
  claim any_leads_to(links, [], starts, to)

  prove every start in starts {
    if leads_to(links, [], start, from) { leads_to(links, [], start, to) }
  } by {
    routes.route_goes_on(links, [], start, from, to)
  }
}

proof fn reached_in_turn(links: [List<Size>], starts: [Size], stops: [Size], page: Size) {
  require every stop in stops { any_leads_to(links, [], starts, stop) }
  claim if any_leads_to(links, [], stops, page) { any_leads_to(links, [], starts, page) }

  prove every start in starts {
    every stop in stops {
      if leads_to(links, [], start, stop) and leads_to(links, [], stop, page) {
        leads_to(links, [], start, page)
      }
    }
  } by {
    routes.routes_join(links, [], start, stop, page)
  }
}
