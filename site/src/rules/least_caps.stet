// For every cap at once, which pages have a route. That takes one walk of the links, where trying
// the caps would take one for each.
import ./exclusion { capped }
import ./routes { Web, has_route }

pub spec fn is_within(least: Size?, cap: Int) -> Bool { least is some(it) and it <= cap }

// For each page, the smallest cap with which it has a route in, or none if no cap gives it one.
pub fn find(web: Web, blocked: [Bool], places: [Size]) -> List<Size?> {
  require blocked.size == web.links.size and places.size == blocked.size
  claim result.size == blocked.size
  claim every cap: Size {
    every page, least in result {
      has_route(web, capped(blocked, places, cap), page) == is_within(least, cap)
    }
  }

  // The walk stops at a page that's past the cap. It raises the cap as little as it can, and goes
  // on from there.
  var found = List<Size?>.filled(blocked.size, none), met = List.filled(blocked.size, false)
  var waiting = List<Size>()
  for page in web.entrances { met[page] = true }
  for start in by_place(places) {
    if not met[start] { continue }
    cap = places[start]
    waiting.push(start)
    while waiting.pop() is some(page) {
      met[page] = true
      if blocked[page] or places[page] > cap or found[page] is not none { continue }
      found[page] = cap
      waiting.extend(web.links[page])
    }
  }

  found
}

// Every page, in the order of their places. Most have none, and needn't be sorted.
fn by_place(places: [Size]) -> List<Size> {
  var unplaced = List<Size>(), placed = List<Size>()
  for page, place in places {
    if place == 0 { unplaced.push(page) } else { placed.push(page) }
  }

  unplaced + placed.sorted_by(page => places[page])
}
