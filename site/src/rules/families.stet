// The addresses of one shape, what they brought, and how the crawler first got to them.
import ./crawl { Crawl, Fetch, first_sightings }
import ./trap_rule { are_families_of, is_judged, is_new_address, is_new_page }
import ./verdict { Quarter, Verdict, Visit }

pub data Family {
  shape: Text,
  // The positions of its fetches in the crawl, of which there's at least one.
  fetches: List<Size>,
  address_count: Size,
  new_pages: Size,
  quarters: List<Quarter>,
  verdict: Verdict,
}

// The families are in the order of their numbers.
pub fn families_of(crawl: Crawl) -> List<Family> {
  claim are_families_of(crawl, result)

  groups = crawl.grouped(crawl.shapes.size, fetch => fetch.family)
  List.filled_by(groups.size, number => Family.of(crawl, crawl.shapes[number], groups[number]))
}

fn Family.of(crawl: Crawl, shape: Str, fetches: [Size]) -> Family {
  claim result.shape == shape and result.fetches == fetches
  claim is_judged(crawl, result)

  visits = visits_of(crawl, fetches)
  proof visits_count_the_same(crawl, fetches, visits, 0, fetches.size)
  proof visits_count_the_same(crawl, fetches, visits, 0, fetches.size / 4)
  proof visits_count_the_same(crawl, fetches, visits, fetches.size / 4, fetches.size / 2)
  proof visits_count_the_same(crawl, fetches, visits, fetches.size / 2, fetches.size * 3 / 4)
  proof visits_count_the_same(crawl, fetches, visits, fetches.size * 3 / 4, fetches.size)
  Family {
    shape,
    fetches,
    address_count: Set.of(fetches.map(index => crawl.addresses[crawl.fetches[index].page])).size,
    new_pages: visits.count(visit => visit.is_new_page),
    quarters: List.filled_by(4, number => verdict.quarter(visits, number)),
    verdict: verdict.judge(visits),
  }
}

proof fn visits_count_the_same(crawl: Crawl, fetches: [Size], visits: [Visit], from: Int, to: Int) {
  require 0 <= from <= to <= visits.size
  require every at, visit in visits { visit.is_new_page == is_new_page(crawl, fetches, at) }
  require every at, visit in visits { visit.is_new_address == is_new_address(crawl, fetches, at) }
  claim visits[from..to].count(it => it.is_new_page)
    == trap_rule.new_pages(crawl, fetches, from, to)
  claim visits[from..to].count(it => it.is_new_address)
    == trap_rule.new_addresses(crawl, fetches, from, to)

  if from < to { visits_count_the_same(crawl, fetches, visits, from, to - 1) }
}

// An address only counts once it has answered with content. Otherwise a site that's down for a day
// would look like a trap: many new addresses, and no new pages.
fn visits_of(crawl: Crawl, fetches: [Size]) -> List<Visit> {
  claim result.size == fetches.size
  claim every at, visit in result { visit.is_new_page == is_new_page(crawl, fetches, at) }
  claim every at, visit in result { visit.is_new_address == is_new_address(crawl, fetches, at) }

  firsts = first_sightings(fetches.map(index => answering_address(crawl, crawl.fetches[index])))
  List.filled_by(fetches.size, at => Visit {
    has_content: crawl.fetches[fetches[at]].content is not none,
    is_new_address: firsts[at],
    is_new_page: crawl.finds[fetches[at]],
  })
}

fn answering_address(crawl: Crawl, fetch: Fetch) -> Size? {
  if fetch.content is none { none } else { crawl.addresses[fetch.page] }
}

// A page on the way to a family, and its first fetch, if it had one by the time of the next step.
pub data Step { page: Size, fetch: Size? }

// The crawler really went from one step to the next, and had been at the first by then.
spec fn is_link(crawl: Crawl, from: Step, to: Step) -> Bool {
  position = to.fetch else return false
  fetch = crawl.fetches.get(position) else return false
  fetch.page == to.page
    and fetch.referrer == from.page
    and if from.fetch is some(index) {
      crawl.fetches.get(index) is some(before)
        and before.page == from.page
        and before.at <= fetch.at
    }
}

// The pages by which the crawler first reached a family, ending with its first link in. It begins
// at a seed, or else where the log can't say how the crawler got there.
pub fn Family.trail(self, crawl: Crawl) -> List<Step> {
  claim every at in 1..result.size { is_link(crawl, result[at - 1], result[at]) }
  claim result.last()?.fetch is some(index)
    and crawl.fetches.get(index)?.family == crawl.fetches.get(@fetches[0])?.family

  steps = way_to(crawl, @fetches[0])

  // A family's first line may be a link from another of its pages, logged in the same instant.
  number = crawl.fetches[@fetches[0]].family
  entry = steps.find_where(step => step.fetch.map(index => crawl.fetches[index].family) == number)
  steps[..=entry else panic("the last step is in the family")]
}

fn way_to(crawl: Crawl, last: Size) -> List<Step> {
  claim every at in 1..result.size { is_link(crawl, result[at - 1], result[at]) }

  first_fetches = crawl.first_fetches()
  var steps: List<Step> = [Step { page: crawl.fetches[last].page, fetch: last }]
  var seen = Set<Size>(), index = last
  while crawl.fetches[index].referrer is some(page) {
    invariant index < crawl.fetches.size
      and steps.last() == Step { page: crawl.fetches[index].page, fetch: index }
    invariant every at in 1..steps.size { is_link(crawl, steps[at], steps[at - 1]) }

    seen.add(index)
    if first_fetches[page] is some(first) and crawl.fetches[first].at <= crawl.fetches[index].at {
      if seen.has(first) { break }
      steps.push(Step { page, fetch: first })
      index = first
    } else {
      steps.push(Step { page, fetch: none })
      break
    }
  }

  steps.reversed()
}
