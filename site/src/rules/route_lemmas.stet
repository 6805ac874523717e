// The steps of the proof that `Web.reach` finds exactly the pages that have a route in.
part of routes

spec fn has_route_if_open(web: Web, blocked: [Bool], page: Size) -> Bool {
  if page < web.links.size and not blocked[page] { has_route(web, blocked, page) } else { true }
}

spec fn is_settled(reached: [Bool], blocked: [Bool], page: Size) -> Bool {
  page < reached.size and (reached[page] or blocked[page])
}

proof fn route_starts(web: Web, blocked: [Bool], page: Size) {
  require blocked.size == web.links.size and web.entrances.has(page)
  claim has_route_if_open(web, blocked, page)

  if page < web.links.size and not blocked[page] {
    prove is_route_to(web, blocked, Route { pages: [page] }, page)
  }
}

proof fn route_goes_on(web: Web, blocked: [Bool], from: Size, to: Size) {
  require blocked.size == web.links.size and from < web.links.size
  require has_route(web, blocked, from) and web.links[from].has(to)
  claim has_route_if_open(web, blocked, to)

  if to < web.links.size and not blocked[to] {
    prove every route: Route {
      if is_route_to(web, blocked, route, from) { has_route(web, blocked, to) }
    } by {
      prove is_route_to(web, blocked, Route { pages: route.pages + [to] }, to)
    }
  }
}

// Whether `reached` has every open entrance, and every open page that one of its pages links to.
spec fn is_closed(web: Web, blocked: [Bool], reached: [Bool]) -> Bool {
  reached.size == web.links.size
    and blocked.size == web.links.size
    and every page in web.entrances { is_settled(reached, blocked, page) }
    and every from in 0..reached.size {
      if reached[from] {
        every page in web.links[from] { is_settled(reached, blocked, page) }
      }
    }
}

// This is an induction along the route, which the prover finds by itself.
proof fn every_route_is_reached(web: Web, blocked: [Bool], reached: [Bool], page: Int) {
  require is_closed(web, blocked, reached) and 0 <= page < reached.size
  claim if has_route(web, blocked, page) { reached[page] }
}
