// A log in the form that the rules work on: in order of time, with a number for everything named.
import ../log/entry { Entry }
import ../log/page { Address, Page }
import ../log/times { Millis }
import ./numbering { Numbering }
import ./shapes { Shape }

pub data Fetch {
  at: Millis,
  page: Size,
  referrer: Size?,
  site: Size,
  family: Size,
  worker: Size,
  // The number of its fingerprint, or none if it brought no content.
  content: Size?,
}

pub type Crawl {
  pub readonly fetches: List<Fetch>,
  // For each fetch, whether it found a new page, which is a fingerprint that no earlier fetch had.
  pub readonly finds: List<Bool>,
  // These include the pages that are only ever named as a referrer.
  pub readonly pages: List<Page>,
  // For each page, the number of its address.
  pub readonly address_numbers: List<Size>,
  pub readonly sites: List<Text>,
  pub readonly shapes: List<Shape>,
  pub readonly workers: List<Text>,
}
  claim is_in_order(@fetches)
  claim every fetch in @fetches {
    fetch.page < @pages.size and (fetch.referrer else 0) < @pages.size
  }
  claim every fetch in @fetches { fetch.site < @sites.size and fetch.worker < @workers.size }
  claim @finds.size == @fetches.size
  claim every index in 0..@fetches.size { @finds[index] == is_find(@fetches, index) }
  claim are_distinct(@pages) and are_distinct(@sites) and are_distinct(@shapes)
  claim @address_numbers.size == @pages.size
  claim every a, one in @pages {
    every b, other in @pages {
      (@address_numbers[a] == @address_numbers[b])
        == (one.site == other.site and one.path == other.path)
    }
  }

pub spec fn is_in_order(fetches: [Fetch]) -> Bool {
  every later in 0..fetches.size {
    every earlier in 0..later { fetches[earlier].at <= fetches[later].at }
  }
}

pub spec fn are_distinct<T: Exact>(names: [T]) -> Bool {
  every later in 0..names.size {
    every earlier in 0..later { names[earlier] != names[later] }
  }
}

pub spec fn is_find(fetches: [Fetch], index: Int) -> Bool {
  content = fetches[index].content
  content is not none and every earlier in 0..index { fetches[earlier].content != content }
}

// Workers write to a log as they finish, so its lines may be in any order. Ties keep theirs.
pub fn by_time(take entries: List<Entry>) -> List<Entry> {
  claim keeps_ties(result, old entries, (a, b) => a.at < b.at)
  claim every later in 0..result.size {
    every earlier in 0..later { result[earlier].at <= result[later].at }
  }

  entries.sorted_by(entry => entry.at)
}

// There's a fetch for each line, and its numbers stand for what that line says.
pub spec fn is_record_of(crawl: Crawl, lines: [Entry]) -> Bool {
  crawl.fetches.size == lines.size
    and every at, fetch in crawl.fetches {
      says_the_same(fetch, lines[at], crawl.pages, crawl.sites, crawl.workers)
    }
    and every a, one in crawl.fetches {
      every b, other in crawl.fetches { share_the_same(one, other, lines[a], lines[b]) }
    }
}

pub spec fn says_the_same(
  fetch: Fetch,
  line: Entry,
  pages: [Page],
  sites: [Text],
  workers: [Text],
) -> Bool {
  fetch.at == line.at
    and pages.get(fetch.page) == line.page
    and (if fetch.referrer is some(from) {
      from < pages.size and line.referrer == pages[from]
    } else {
      line.referrer is none
    })
    and sites.get(fetch.site) == line.page.site
    and workers.get(fetch.worker) == line.worker
    and (fetch.content is none) == (line.fingerprint is none)
}

// Two fetches share a number just if their lines share the thing. Were a site to have two numbers,
// its bursts would be missed, and were two fingerprints to have one, a blog could be called a trap.
pub spec fn share_the_same(one: Fetch, other: Fetch, a: Entry, b: Entry) -> Bool {
  is_one_address = a.page.site == b.page.site and a.page.path == b.page.path
  (one.page == other.page) == (a.page == b.page)
    and (one.referrer == other.page) == (a.referrer == b.page)
    and (one.referrer == other.referrer) == (a.referrer == b.referrer)
    and (one.site == other.site) == (a.page.site == b.page.site)
    and (one.worker == other.worker) == (a.worker == b.worker)
    and (one.content == other.content) == (a.fingerprint == b.fingerprint)
    and (one.family == other.family or not is_one_address)
}

pub fn Crawl.new(take entries: List<Entry>) -> Crawl {
  claim is_record_of(result, by_time(old entries))

  lines = by_time(entries)
  var builder = Builder {}, fetched = List<Size>()
  for index, line in lines {
    invariant fetched.size == index
      and every done, page in fetched { builder.pages.names.get(page) == lines[done].page }

    fetched.push(builder.page_number(line.page))
  }

  // No referrer has been numbered yet, so only the addresses that were fetched shape the families.
  var families = Numbering<Shape>()
  address_families = shapes.shapes_of(builder.addresses.names).map(it => families.number_of(it))

  var fetches = List<Fetch>()
  for index, line in lines {
    invariant every at, page in fetched { builder.pages.names.get(page) == lines[at].page }
    invariant fetches.size == index
      and every done, fetch in fetches { builder.has_numbered(fetch, lines[done]) }
    invariant every fetch in fetches {
      builder.address_numbers.get(fetch.page) is some(address)
        and address_families.get(address) == fetch.family
    }

    page = fetched[index]
    fetches.push(builder.fetch(line, page, address_families[builder.address_numbers[page]]))
  }

  Crawl {
    finds: finds_of(fetches),
    fetches,
    pages: builder.pages.names,
    address_numbers: builder.address_numbers,
    sites: builder.sites.names,
    shapes: families.names,
    workers: builder.workers.names,
  }
}

type Builder {
  pages: Numbering<Page> = Numbering(),
  addresses: Numbering<Address> = Numbering(),
  sites: Numbering<Text> = Numbering(),
  workers: Numbering<Text> = Numbering(),
  fingerprints: Numbering<Text> = Numbering(),
  address_numbers: List<Size> = [],
}
  claim @address_numbers.size == @pages.names.size
  claim every at, page in @pages.names {
    @addresses.names.get(@address_numbers[at]) == page.address()
  }

fn Builder.page_number(edit self, page: Page) -> Size {
  number = @pages.number_of(page)
  is_new = number == @address_numbers.size
  if is_new { @address_numbers.push(@addresses.number_of(page.address())) }
  number
}

fn Builder.fetch(edit self, entry: Entry, page: Size, family: Size) -> Fetch {
  Fetch {
    at: entry.at,
    page,
    referrer: entry.referrer.map(from => @page_number(from)),
    site: @sites.number_of(entry.page.site),
    family,
    worker: @workers.number_of(entry.worker),
    content: entry.fingerprint.map(fingerprint => @fingerprints.number_of(fingerprint)),
  }
}

spec fn Builder.has_numbered(self, fetch: Fetch, line: Entry) -> Bool {
  says_the_same(fetch, line, @pages.names, @sites.names, @workers.names)
    and if fetch.content is some(number) { @fingerprints.names.get(number) == line.fingerprint }
}

fn finds_of(fetches: [Fetch]) -> List<Bool> {
  claim result.size == fetches.size
  claim every index in 0..fetches.size { result[index] == is_find(fetches, index) }

  first_sightings(fetches.map(fetch => fetch.content))
}

pub spec fn is_first(keys: [Size?], index: Int) -> Bool {
  keys[index] is not none and every earlier in 0..index { keys[earlier] != keys[index] }
}

// For each key, whether it's there and hasn't come before.
pub fn first_sightings(keys: [Size?]) -> List<Bool> {
  claim result.size == keys.size
  claim every index in 0..keys.size { result[index] == is_first(keys, index) }

  var seen = Set<Size>(), firsts = List<Bool>()
  for at, key in keys {
    invariant every number: Size { seen.has(number) == keys[..at].has(some(number)) }
    invariant firsts.size == at and every index in 0..at { firsts[index] == is_first(keys, index) }

    if key is some(number) {
      firsts.push(not seen.has(number))
      seen.add(number)
    } else {
      firsts.push(false)
    }
  }

  firsts
}

// The positions of the fetches that have each key, such as each site's, in order of time.
pub fn Crawl.grouped(self, key_count: Size, key_of: pure fn(Fetch) -> Size) -> List<List<Size>> {
  claim result.size == key_count
  claim every number, group in result {
    group == range_list(0, @fetches.size).filter(index => key_of(@fetches[index]) == number)
  }

  var groups = List.filled(key_count, List<Size>())
  for index, fetch in @fetches { groups[key_of(fetch)].push(index) }
  groups
}

pub spec fn is_unfetched_before(fetches: [Fetch], index: Int, page: Int) -> Bool {
  every earlier in 0..index { fetches[earlier].page != page }
}

pub spec fn Crawl.are_first_fetches(self, firsts: [Size?]) -> Bool {
  firsts.size == @pages.size and every page, first in firsts {
    if first is some(index) {
      index < @fetches.size
        and @fetches[index].page == page
        and is_unfetched_before(@fetches, index, page)
    } else {
      is_unfetched_before(@fetches, @fetches.size, page)
    }
  }
}

// For each page, the position of its first fetch, or none if it's only ever named as a referrer.
pub fn Crawl.first_fetches(self) -> List<Size?> {
  claim @are_first_fetches(result)

  first_positions(@fetches.map(fetch => some(fetch.page)), @pages.size)
}

// For each number below `count`, where it first comes among the keys, if it does.
pub fn first_positions(keys: [Size?], count: Size) -> List<Size?> {
  claim result.size == count and every number, first in result {
    (if first is some(index) { index < keys.size and keys[index] == number })
      and every earlier in 0..(first else keys.size) { keys[earlier] != number }
  }

  var firsts = List<Size?>.filled(count, none)
  for index, key in reverse keys {
    if key is some(number) { firsts[number] = index }
  }

  firsts
}
