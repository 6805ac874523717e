// The order in which a log first names its addresses, and so the places that they take under a cap.
import ./crawl { Crawl, Fetch }
import ./pattern { Pattern }

// The addresses, in the order that the log first names them.
pub data Lineup {
  // For each address in turn, the spelling that was named first.
  pages: List<Size>,
  // For each page, its address's turn.
  turns: List<Size>,
}

// Each address has one turn, which all of its spellings share. The first to be named goes first.
pub spec fn is_lineup_of(crawl: Crawl, lineup: Lineup) -> Bool {
  (pages, turns) = (lineup.pages, lineup.turns)
  turns.size == crawl.pages.size
    and every turn, page in pages { turns.get(page) == turn }
    and every a, one in turns {
      one < pages.size and every b, other in turns {
        (one == other) == (crawl.address_numbers[a] == crawl.address_numbers[b])
          and if one < other { is_named_before(crawl, a, b) }
      }
    }
}

// Whether some spelling of the first page's address is named before any of the second's is.
pub spec fn is_named_before(crawl: Crawl, first: Int, second: Int) -> Bool {
  named = namings(crawl.fetches)
  any at in 0..named.size {
    crawl.address_numbers.get(named[at]) == crawl.address_numbers.get(first)
      and every it in 0..=at {
        crawl.address_numbers.get(named[it]) != crawl.address_numbers.get(second)
      }
  }
}

// Every page that the lines name, with a line's referrer before its own address.
pub spec fn namings(fetches: [Fetch]) -> [Size] {
  fetches.flat_map(it => if it.referrer is some(from) { [from, it.page] } else { [it.page] })
}

pub fn Lineup.of(crawl: Crawl) -> Lineup {
  claim is_lineup_of(crawl, result)

  var pages = List<Size>(), address_turns = List<Size?>.filled(crawl.pages.size, none)
  named = named_pages(crawl.fetches)
  for done, page in named {
    invariant address_turns.size == crawl.pages.size and every address, it in address_turns {
      if it is some(turn) {
        turn < pages.size and crawl.address_numbers.get(pages[turn]) == address
      }
    }

    invariant every turn, it in pages {
      turn_of(crawl, address_turns, it) == turn and named[..done].has(it)
    }

    invariant every at in 0..done { turn_of(crawl, address_turns, named[at]) is not none }
    invariant every later in 0..pages.size {
      every earlier in 0..later { is_named_before(crawl, pages[earlier], pages[later]) }
    }

    address = crawl.address_numbers[page]
    if address_turns[address] is none {
      address_turns[address] = pages.size
      pages.push(page)
    }
  }

  turns = crawl.address_numbers.map(it => address_turns[it] else panic("the log names every page"))
  Lineup { pages, turns }
}

spec fn turn_of(crawl: Crawl, address_turns: [Size?], page: Size) -> Size? {
  try address_turns.get(try crawl.address_numbers.get(page))
}

fn named_pages(fetches: [Fetch]) -> List<Size> {
  claim result == namings(fetches)

  var named = List<Size>()
  for fetch in fetches {
    if fetch.referrer is some(from) { named.push(from) }
    named.push(fetch.page)
  }

  named
}

// A page's place counts from 1, among its site's addresses that the pattern is for. It's 0 if the
// pattern isn't for the page, so that no cap excludes it.
pub spec fn place(crawl: Crawl, lineup: Lineup, pattern: Pattern, page: Int) -> Int {
  it = crawl.pages.get(page) else return 0
  turn = lineup.turns.get(page) else return 0
  if not pattern.describes(it) { return 0 }
  1 + matches_on(crawl, lineup.pages[..min(turn, lineup.pages.size)], pattern, it.site)
}

pub spec fn matches_on(crawl: Crawl, pages: [Size], pattern: Pattern, site: Text) -> Int {
  pages.count(
    page => crawl.pages.get(page) is some(it) and it.site == site and pattern.describes(it)
  )
}

// Each site has given out a place for each of these pages that's on it, and that the pattern is
// for.
pub spec fn is_tally(
  taken: Map<Text, Size>,
  crawl: Crawl,
  pages: [Size],
  pattern: Pattern,
) -> Bool {
  every site: Text {
    (taken.get(site) else 0) == matches_on(crawl, pages, pattern, site)
  }
}

pub proof fn spellings_share_a_place(crawl: Crawl, lineup: Lineup, pattern: Pattern, page: Int) {
  require is_lineup_of(crawl, lineup) and 0 <= page < crawl.pages.size
  claim place(crawl, lineup, pattern, page)
    == place(crawl, lineup, pattern, lineup.pages[lineup.turns[page]])
}

pub spec fn are_places(crawl: Crawl, lineup: Lineup, pattern: Pattern, places: [Size]) -> Bool {
  places.size == crawl.pages.size
    and every page in 0..places.size { places[page] == place(crawl, lineup, pattern, page) }
}

// For each page, its place.
pub fn Lineup.places(self, crawl: Crawl, pattern: Pattern) -> List<Size> {
  proved require is_lineup_of(crawl, self)
  claim are_places(crawl, self, pattern, result)

  var taken = Map<Text, Size>(), in_turn = List<Size>()
  for done, page in @pages {
    invariant is_tally(taken, crawl, @pages[..done], pattern)
    invariant in_turn.size == done
      and every turn, it in in_turn { it == place(crawl, self, pattern, @pages[turn]) }

    spelling = crawl.pages[page]
    in_turn.push(if pattern.matches(spelling) { take_place(edit taken, spelling.site) } else { 0 })
  }

  prove every page, turn in @turns { in_turn[turn] == place(crawl, self, pattern, page) } by {
    spellings_share_a_place(crawl, self, pattern, page)
  }

  @turns.map(turn => in_turn[turn])
}

// Gives out a site's next place. `taken` has how many each site has given out.
pub fn take_place(edit taken: Map<Text, Size>, site: Text) -> Size {
  edit count = taken.get_or_insert(site, 0)
  count += 1
  count
}
