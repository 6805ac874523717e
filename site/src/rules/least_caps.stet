// For every cap at once, which pages have a route. That takes one walk of the links, where trying
// the caps would take one for each.
import ./routes { Web, has_route }

// The pages that are blocked already, and those whose place is past the cap.
pub spec fn capped(blocked: [Bool], places: [Size], cap: Int) -> [Bool] {
  range_list(0, blocked.size).map(page => blocked[page] or places.get(page) is some(it) and it > cap)
}

pub spec fn is_within(least: Size?, cap: Int) -> Bool { least is some(it) and it <= cap }

// For each page, the smallest cap with which it has a route in, or none if no cap gives it one.
pub fn find(web: Web, blocked: [Bool], places: [Size]) -> List<Size?> {
  require blocked.size == web.links.size and places.size == blocked.size
  claim result.size == blocked.size
  claim every cap: Size {
    every page, least in result {
      has_route(web, capped(blocked, places, cap), page) == is_within(least, cap)
    }
  }

  // The walk raises the cap by one whenever it can get no further. A page that it has come to waits
  // for the first cap that lets it through.
  var found = List<Size?>.filled(blocked.size, none)
  var waiting = List.filled((places.max() else 0) + 1, List<Size>())
  for page in web.entrances { waiting[places[page]].push(page) }
  for cap in 0..waiting.size {
    while waiting[cap].pop() is some(page) {
      if blocked[page] or found[page] is not none { continue }
      found[page] = cap
      for next in web.links[page] { waiting[max(cap, places[next])].push(next) }
    }
  }

  found
}
