// The addresses of one shape, what they brought, and how the crawler first got to them.
import ./crawl { Crawl, Fetch, first_sightings, is_find }
import ./verdict { Quarter, Verdict, Visit }

pub data Family {
  shape: Text,
  // The positions of its fetches in the crawl, of which there's at least one.
  fetches: List<Size>,
  address_count: Size,
  new_pages: Size,
  quarters: List<Quarter>,
  verdict: Verdict,
}

// The families are in the order of their numbers.
pub fn families_of(crawl: Crawl) -> List<Family> {
  groups = crawl.grouped(crawl.shapes.size, fetch => fetch.family)
  List.filled_by(groups.size, number => Family.of(crawl, crawl.shapes[number], groups[number]))
}

fn Family.of(crawl: Crawl, shape: Str, fetches: [Size]) -> Family {
  visits = visits_of(crawl, fetches)
  Family {
    shape,
    fetches,
    address_count: Set.of(fetches.map(index => crawl.addresses[crawl.fetches[index].page])).size,
    new_pages: visits.count(visit => visit.is_new_page),
    quarters: List.filled_by(4, number => verdict.quarter(visits, number)),
    verdict: verdict.judge(visits),
  }
}

// The scheme, the port and "www." don't tell addresses apart, though they do tell pages apart.
spec fn is_one_address(crawl: Crawl, one: Fetch, other: Fetch) -> Bool {
  (a, b) = (crawl.pages.get(one.page), crawl.pages.get(other.page))
  a?.site == b?.site and a?.path == b?.path
}

// An address only counts once it has answered with content. Otherwise a site that's down for a day
// would look like a trap: many new addresses, and no new pages.
fn visits_of(crawl: Crawl, fetches: [Size]) -> List<Visit> {
  claim result.size == fetches.size
  claim every at, index in fetches { result[at].is_new_page == is_find(crawl.fetches, index) }
  claim every at, index in fetches {
    fetch = crawl.fetches[index]
    result[at].is_new_address
      == (fetch.content is not none and every earlier in 0..at {
        other = crawl.fetches[fetches[earlier]]
        not is_one_address(crawl, other, fetch) or other.content is none
      })
  }

  firsts = first_sightings(fetches.map(index => answering_address(crawl, crawl.fetches[index])))
  List.filled_by(fetches.size, at => Visit {
    has_content: crawl.fetches[fetches[at]].content is not none,
    is_new_address: firsts[at],
    is_new_page: crawl.finds[fetches[at]],
  })
}

fn answering_address(crawl: Crawl, fetch: Fetch) -> Size? {
  if fetch.content is none { none } else { crawl.addresses[fetch.page] }
}

// A page on the way to a family, and its first fetch, unless it's only ever named as a referrer.
pub data Step { page: Size, fetch: Size? }

// The pages by which the crawler first reached a family, ending with the family's first address. It
// begins at a seed, or else where the log can't say how the crawler got there.
pub fn Family.trail(self, crawl: Crawl) -> List<Step> {
  first_fetches = crawl.first_fetches()
  var steps = List<Step>(), seen = Set<Size>(), next: Size? = crawl.fetches[@fetches[0]].page
  while next is some(page) and not seen.has(page) {
    seen.add(page)
    step = Step { page, fetch: first_fetches[page] }
    next = if step.fetch is some(index) { crawl.fetches[index].referrer } else { none }
    steps.push(step)
  }

  steps.reversed()
}
