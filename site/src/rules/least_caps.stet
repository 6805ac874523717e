// For every cap at once, which pages have a route. That takes one walk of the links, where trying
// the caps would take one for each.
import ./exclusion { capped }
import ./routes { Web, has_route }

part least_cap_lemmas

pub spec fn is_within(least: Size?, cap: Int) -> Bool { least is some(it) and it <= cap }

pub spec fn are_least_caps(web: Web, blocked: [Bool], places: [Size], found: [Size?]) -> Bool {
  found.size == blocked.size and every cap: Size {
    every page in 0..found.size {
      has_route(web, capped(blocked, places, cap), page) == is_within(found[page], cap)
    }
  }
}

// For each page, the smallest cap with which it has a route in, or none if no cap gives it one.
pub fn find(web: Web, blocked: [Bool], places: [Size]) -> List<Size?> {
  require blocked.size == web.links.size and places.size == blocked.size
  claim are_least_caps(web, blocked, places, result)

  // The walk is held up at a page that's past the cap. When it can get no further, it raises the
  // cap to the lowest place that holds it up, and goes on from there.
  var found = List<Size?>.filled(blocked.size, none), held = List.filled(blocked.size, false)
  for page in web.entrances { held[page] = true }
  prove every page in web.entrances { opens_by(web, blocked, places, page, 0) } by {
    entrance_opens(web, blocked, places, page)
  }

  order = by_place(places)
  var waiting = List<Size>()
  for done, start in order {
    invariant waiting.is_empty() and found.size == blocked.size and held.size == blocked.size
    invariant has_no_false_route(web, blocked, places, found, held)
    invariant forgets_no_link(web, blocked, found, held, [], 0)

    // The cap only rises, so no page that's had its turn is held up again.
    invariant every at in 0..done { is_released(blocked, found, held, order[at]) }

    if not held[start] { continue }
    cap = places[start]
    waiting.push(start)
    loop {
      invariant has_no_false_route(web, blocked, places, found, held)
      invariant every page in waiting {
        opens_by(web, blocked, places, page, cap) or found.get(page) is some(some(_))
      }

      invariant forgets_no_link(web, blocked, found, held, waiting, cap)
      invariant every page, least in found {
        if least is some(it) { it <= cap and (it <= places[page] or not held[page]) }
      }

      invariant every at in 0..done { is_released(blocked, found, held, order[at]) }
      invariant is_released(blocked, found, held, start) or waiting.has(start)

      page = waiting.pop() else break
      if blocked[page] or found[page] is not none { continue }
      if places[page] > cap {
        held[page] = true
        continue
      }

      found[page] = cap
      prove every next in web.links[page] { opens_by(web, blocked, places, next, cap) } by {
        link_opens(web, blocked, places, page, next, cap)
      }

      waiting.extend(web.links[page])
    }
  }

  prove every page in 0..found.size { is_released(blocked, found, held, page) }
  prove every cap: Size {
    every page in 0..found.size {
      if has_route(web, capped(blocked, places, cap), page) { is_within(found[page], cap) }
    }
  } by {
    no_route_is_missed(web, blocked, places, found, held, cap, page)
  }

  found
}

// Every page, in the order of their places. Most have none, and needn't be sorted.
fn by_place(places: [Size]) -> List<Size> {
  claim every page in 0..places.size { result.has(page) }
  claim every page in result { page < places.size }
  claim every later in 0..result.size {
    every earlier in 0..later { places[result[earlier]] <= places[result[later]] }
  }

  var unplaced = List<Size>(), placed = List<Size>()
  for page, place in places {
    invariant every it in 0..page { unplaced.has(it) or placed.has(it) }

    if place == 0 { unplaced.push(page) } else { placed.push(page) }
  }

  unplaced + placed.sorted_by(page => places[page])
}
