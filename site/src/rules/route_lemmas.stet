// Facts about routes, for the proofs of `spread`, the entrances and the least caps.
part of routes

pub spec fn leads_to_if_open(links: [List<Size>], blocked: [Bool], from: Size, to: Size) -> Bool {
  if to < links.size and blocked.get(to) != true {
    leads_to(links, blocked, from, to)
  } else {
    true
  }
}

pub proof fn route_starts(links: [List<Size>], blocked: [Bool], page: Size) {
  claim leads_to_if_open(links, blocked, page, page)

  if page < links.size and blocked.get(page) != true {
    prove is_route(links, blocked, Route { pages: [page] }, page, page)
  }
}

pub proof fn route_goes_on(
  links: [List<Size>],
  blocked: [Bool],
  start: Size,
  from: Size,
  to: Size,
) {
  require from < links.size and leads_to(links, blocked, start, from) and links[from].has(to)
  claim leads_to_if_open(links, blocked, start, to)

  if to < links.size and blocked.get(to) != true {
    prove every route: Route {
      if is_route(links, blocked, route, start, from) { leads_to(links, blocked, start, to) }
    } by {
      prove is_route(links, blocked, Route { pages: route.pages + [to] }, start, to)
    }
  }
}

// This is an induction along the route, which the prover finds by itself.
proof fn every_route_is_reached(
  links: [List<Size>],
  blocked: [Bool],
  reached: [Bool],
  start: Size,
  page: Int,
) {
  require is_closed(links, blocked, reached) and is_settled(reached, blocked, start)
  require 0 <= page < reached.size
  claim if leads_to(links, blocked, start, page) { reached[page] }
}

pub proof fn routes_join(links: [List<Size>], blocked: [Bool], from: Size, stop: Size, to: Size) {
  require leads_to(links, blocked, from, stop) and leads_to(links, blocked, stop, to)
  claim leads_to(links, blocked, from, to)

  prove every first: Route {
    every second: Route {
      if is_route(links, blocked, first, from, stop)
          and is_route(links, blocked, second, stop, to) {
        leads_to(links, blocked, from, to)
      }
    }
  } by {
    prove is_route(links, blocked, Route { pages: first.pages + second.pages[1..] }, from, to)
  }
}

// A list in which no page is blocked allows the same routes as `[]` does.
pub proof fn none_blocked(web: Web, blocked: [Bool], page: Int) {
  require every is_blocked in blocked { not is_blocked }
  claim if has_route(web, [], page) { has_route(web, blocked, page) }
}
