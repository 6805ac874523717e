// The addresses of one shape, what they brought, and how the crawler first got to them.
import ./crawl { Crawl, Fetch, first_sightings }
import ./origins { Origin, are_origins, is_first_of_address, is_redirected }
import ./shapes { Shape }
import ./trap_rule { are_families_of, is_judged, is_new_address, is_new_page }
import ./verdict { Quarter, Verdict, Visit }

pub data Family {
  shape: Shape,
  // The positions of its fetches in the crawl, of which there's at least one.
  fetches: List<Size>,
  address_count: Size,
  new_pages: Size,
  quarters: List<Quarter>,
  verdict: Verdict,
}

// The families are in the order of their numbers.
pub fn families_of(crawl: Crawl) -> List<Family> {
  claim are_families_of(crawl, result)

  groups = crawl.grouped(crawl.shapes.size, fetch => fetch.family)
  List.filled_by(groups.size, number => Family.of(crawl, crawl.shapes[number], groups[number]))
}

fn Family.of(crawl: Crawl, shape: Shape, fetches: [Size]) -> Family {
  claim result.shape == shape and result.fetches == fetches
  claim is_judged(crawl, result)

  visits = visits_of(crawl, fetches)
  proof visits_count_the_same(crawl, fetches, visits, 0, fetches.size)
  proof visits_count_the_same(crawl, fetches, visits, 0, fetches.size / 4)
  proof visits_count_the_same(crawl, fetches, visits, fetches.size / 4, fetches.size / 2)
  proof visits_count_the_same(crawl, fetches, visits, fetches.size / 2, fetches.size * 3 / 4)
  proof visits_count_the_same(crawl, fetches, visits, fetches.size * 3 / 4, fetches.size)
  Family {
    shape,
    fetches,
    address_count: Set.of(
      fetches.map(index => crawl.address_numbers[crawl.fetches[index].page])
    ).size,
    new_pages: visits.count(visit => visit.is_new_page),
    quarters: List.filled_by(4, number => verdict.quarter(visits, number)),
    verdict: verdict.judge(visits),
  }
}

proof fn visits_count_the_same(crawl: Crawl, fetches: [Size], visits: [Visit], from: Int, to: Int) {
  require 0 <= from <= to <= visits.size
  require every at, visit in visits { visit.is_new_page == is_new_page(crawl, fetches, at) }
  require every at, visit in visits { visit.is_new_address == is_new_address(crawl, fetches, at) }
  claim visits[from..to].count(it => it.is_new_page)
    == trap_rule.new_pages(crawl, fetches, from, to)
  claim visits[from..to].count(it => it.is_new_address)
    == trap_rule.new_addresses(crawl, fetches, from, to)

  if from < to { visits_count_the_same(crawl, fetches, visits, from, to - 1) }
}

// An address only counts once it has answered with content. Otherwise a site that's down for a day
// would look like a trap: many new addresses, and no new pages.
fn visits_of(crawl: Crawl, fetches: [Size]) -> List<Visit> {
  claim result.size == fetches.size
  claim every at, visit in result { visit.is_new_page == is_new_page(crawl, fetches, at) }
  claim every at, visit in result { visit.is_new_address == is_new_address(crawl, fetches, at) }

  firsts = first_sightings(fetches.map(index => answering_address(crawl, crawl.fetches[index])))
  List.filled_by(fetches.size, at => Visit {
    has_content: crawl.fetches[fetches[at]].content is not none,
    is_new_address: firsts[at],
    is_new_page: crawl.finds[fetches[at]],
  })
}

fn answering_address(crawl: Crawl, fetch: Fetch) -> Size? {
  if fetch.content is none { none } else { crawl.address_numbers[fetch.page] }
}

// A page on the way to a family, and its first fetch, if it had one by the time of the next step.
// `redirects` is true if it's only assumed to have redirected to the next.
pub data Step { page: Size, fetch: Size?, redirects: Bool = false }

// The crawler really went from one step to the next, and had been at the first by then.
spec fn is_link(crawl: Crawl, from: Step, to: Step) -> Bool {
  position = to.fetch else return false
  fetch = crawl.fetches.get(position) else return false
  fetch.page == to.page
    and fetch.referrer == from.page
    and if from.fetch is some(index) {
      crawl.fetches.get(index) is some(before)
        and before.page == from.page
        and before.at <= fetch.at
    }
}

// The second step has an assumed redirect, and the first is its address's first fetch.
spec fn is_redirect(crawl: Crawl, from: Step, to: Step) -> Bool {
  index = from.fetch else return false
  is_redirected(crawl, to.page)
    and is_first_of_address(crawl, index, to.page)
    and crawl.fetches[index].page == from.page
}

spec fn leads_on(crawl: Crawl, from: Step, to: Step) -> Bool {
  if from.redirects { is_redirect(crawl, from, to) } else { is_link(crawl, from, to) }
}

spec fn is_way(crawl: Crawl, steps: [Step]) -> Bool {
  every at in 1..steps.size { leads_on(crawl, steps[at - 1], steps[at]) }
    and every later in 0..steps.size {
      every earlier in 0..later { is_no_later(crawl, steps[earlier], steps[later]) }
    }
}

spec fn is_no_later(crawl: Crawl, one: Step, other: Step) -> Bool {
  first = one.fetch else return true
  second = other.fetch else return true
  first < crawl.fetches.size
    and second < crawl.fetches.size
    and crawl.fetches[first].at <= crawl.fetches[second].at
}

// The pages by which the crawler first reached a family, ending with its first link in. It begins
// at a seed, or else where the log can't say how the crawler got there.
pub fn Family.trail(self, crawl: Crawl, page_origins: [Origin]) -> List<Step> {
  proved require are_origins(crawl, page_origins)
  claim is_way(crawl, result)
  claim result.last()?.fetch is some(index)
    and crawl.fetches.get(index)?.family == crawl.fetches.get(@fetches[0])?.family

  steps = way_to(crawl, page_origins, @fetches[0])

  // A family's first line may be a link from another of its pages, logged in the same instant.
  number = crawl.fetches[@fetches[0]].family
  entry = steps.find_where(step => step.fetch.map(index => crawl.fetches[index].family) == number)
  steps[..=entry else panic("the last step is in the family")]
}

// It only takes an assumed redirect where no logged link goes further back.
fn way_to(crawl: Crawl, page_origins: [Origin], last: Size) -> List<Step> {
  proved require are_origins(crawl, page_origins)
  claim is_way(crawl, result)

  first_fetches = crawl.first_fetches()
  var step = Step { page: crawl.fetches[last].page, fetch: last }
  var steps = List<Step>(), seen = Set<(Size, Size?)>()
  loop {
    invariant every at in 1..steps.size { leads_on(crawl, steps[at], steps[at - 1]) }
    invariant if steps.last() is some(next) { leads_on(crawl, step, next) }
    invariant every later in 0..steps.size {
      is_no_later(crawl, step, steps[later])
        and every earlier in 0..later { is_no_later(crawl, steps[later], steps[earlier]) }
    }

    invariant step.page < crawl.pages.size
      and if step.fetch is some(index) {
        crawl.fetches.get(index)?.page == step.page
      } else {
        steps.last()?.fetch is not none and not step.redirects
      }

    steps.push(step)
    seen.add((step.page, step.fetch))
    if referrer_step(crawl, first_fetches, step) is some(from)
        and not seen.has((from.page, from.fetch)) {
      step = from
    } else if page_origins[step.page] is :redirect(source)
        and not seen.has((crawl.fetches[source].page, some(source))) {
      step = Step { page: crawl.fetches[source].page, fetch: source, redirects: true }
    } else {
      return steps.reversed()
    }
  }
}

fn referrer_step(crawl: Crawl, first_fetches: [Size?], step: Step) -> Step? {
  proved require crawl.are_first_fetches(first_fetches)
  proved require if step.fetch is some(index) { crawl.fetches.get(index)?.page == step.page }
  claim if result is some(from) { is_link(crawl, from, step) and not from.redirects }

  fetch = crawl.fetches[try step.fetch]
  page = try fetch.referrer
  was_fetched = first_fetches[page] is some(first) and crawl.fetches[first].at <= fetch.at
  Step { page, fetch: if was_fetched { first_fetches[page] } else { none } }
}
