// What's true partway through the walk, and the facts about routes that its proof needs.
part of least_caps

// From the cap `least` on, the page has a route whenever it isn't blocked itself.
spec fn opens_by(web: Web, blocked: [Bool], places: [Size], page: Int, least: Int) -> Bool {
  every cap: Size {
    if least <= cap and capped(blocked, places, cap).get(page) == false {
      has_route(web, capped(blocked, places, cap), page)
    }
  }
}

// A page that's found has a route with its cap, and one that's held waits only for its own place.
spec fn has_no_false_route(
  web: Web,
  blocked: [Bool],
  places: [Size],
  found: [Size?],
  held: [Bool],
) -> Bool {
  every page, least in found {
    if least is some(cap) {
      not blocked[page] and places[page] <= cap and opens_by(web, blocked, places, page, cap)
    } else if held[page] {
      opens_by(web, blocked, places, page, 0)
    }
  }
}

// Each entrance is held. Each link from a page that's found has been followed, or is waiting.
spec fn forgets_no_link(
  web: Web,
  blocked: [Bool],
  found: [Size?],
  held: [Bool],
  waiting: [Size],
  cap: Int,
) -> Bool {
  every page in web.entrances { held.get(page) == true } and every from, least in found {
    if least is some(it) {
      every to in web.links[from] {
        (to < found.size and (blocked[to] or held[to] or is_within(found[to], it)))
          or (it == cap and waiting.has(to))
      }
    }
  }
}

spec fn is_released(blocked: [Bool], found: [Size?], held: [Bool], page: Int) -> Bool {
  blocked[page] or not held[page] or found[page] is not none
}

proof fn entrance_opens(web: Web, blocked: [Bool], places: [Size], page: Size) {
  require blocked.size == web.links.size and web.entrances.has(page)
  claim opens_by(web, blocked, places, page, 0)

  prove every cap: Size {
    routes.leads_to_if_open(web.links, capped(blocked, places, cap), page, page)
  } by {
    routes.route_starts(web.links, capped(blocked, places, cap), page)
  }
}

proof fn link_opens(web: Web, blocked: [Bool], places: [Size], from: Size, to: Size, least: Size) {
  require blocked.size == web.links.size and places.size == blocked.size and from < blocked.size
  require not blocked[from] and places[from] <= least and web.links[from].has(to)
  require opens_by(web, blocked, places, from, least)
  claim opens_by(web, blocked, places, to, least)

  prove every cap: Size {
    every start in web.entrances {
      if routes.leads_to(web.links, capped(blocked, places, cap), start, from) {
        routes.leads_to_if_open(web.links, capped(blocked, places, cap), start, to)
      }
    }
  } by {
    routes.route_goes_on(web.links, capped(blocked, places, cap), start, from, to)
  }
}

// Once nothing is held up, no route can leave the pages that were found within its cap.
proof fn no_route_is_missed(
  web: Web,
  blocked: [Bool],
  places: [Size],
  found: [Size?],
  held: [Bool],
  cap: Size,
  page: Int,
) {
  require blocked.size == web.links.size and places.size == blocked.size
  require found.size == blocked.size and held.size == blocked.size and 0 <= page < found.size
  require forgets_no_link(web, blocked, found, held, [], 0)
  require every at, least in found { blocked[at] or not held[at] or is_within(least, places[at]) }
  claim if has_route(web, capped(blocked, places, cap), page) { is_within(found[page], cap) }

  (closed, reached) = (capped(blocked, places, cap), found.map(least => is_within(least, cap)))
  prove every start in web.entrances {
    if routes.leads_to(web.links, closed, start, page) { reached[page] }
  }
}

// A cap that's past every place blocks nothing more.
pub proof fn some_cap_keeps_route(
  web: Web,
  blocked: [Bool],
  places: [Size],
  found: [Size?],
  page: Int,
) {
  require are_least_caps(web, blocked, places, found) and 0 <= page < found.size
  claim has_route(web, blocked, page) == (found[page] is not none)

  cap = max(places.max() else 0, found[page] else 0)
  prove capped(blocked, places, cap) == blocked
}
