// A log in the form that the rules work on: in order of time, with a number for everything named.
import ../log/address { Address }
import ../log/entry { Entry, Millis }
import ./numbering { Numbering }
import ./shapes

pub data Fetch {
  at: Millis,
  page: Size,
  referrer: Size?,
  site: Size,
  family: Size,
  worker: Size,
  // The number of its fingerprint, or none if it brought no content.
  content: Size?,
}

pub type Crawl {
  pub readonly fetches: List<Fetch>,
  // For each fetch, whether it found a new page, which is a fingerprint that no earlier fetch had.
  pub readonly finds: List<Bool>,
  // Every address as the log spells it, including those that are only ever named as a referrer.
  pub readonly pages: List<Address>,
  // For each page, the number of its address, which is the same under any scheme, port or "www.".
  pub readonly addresses: List<Size>,
  pub readonly sites: List<Text>,
  pub readonly shapes: List<Text>,
  pub readonly workers: List<Text>,
}
  claim is_in_order(@fetches)
  claim @finds.size == @fetches.size
  claim every index in 0..@fetches.size { @finds[index] == is_find(@fetches, index) }
  claim @addresses.size == @pages.size
  claim every a, one in @pages {
    every b, other in @pages {
      (@addresses[a] == @addresses[b]) == (one.site == other.site and one.path == other.path)
    }
  }

pub spec fn is_in_order(fetches: [Fetch]) -> Bool {
  every later in 0..fetches.size {
    every earlier in 0..later { fetches[earlier].at <= fetches[later].at }
  }
}

pub spec fn is_find(fetches: [Fetch], index: Int) -> Bool {
  content = fetches[index].content
  content is not none and every earlier in 0..index { fetches[earlier].content != content }
}

// Workers write to a log as they finish, so its lines may be in any order. Ties keep theirs.
pub fn Crawl.new(take entries: List<Entry>) -> Crawl {
  entries.sort_by(entry => entry.at)
  var builder = Builder {}
  fetched = entries.map(entry => builder.page_number(entry.address))
  address_shapes = shapes.shapes_of(builder.first_spellings)

  var fetches = List<Fetch>()
  for index, entry in entries {
    invariant fetches.size == index
      and every done in 0..index { fetches[done].at == entries[done].at }

    page = fetched[index]
    fetches.push(builder.fetch(entry, page, address_shapes[builder.addresses[page]]))
  }

  Crawl {
    finds: finds_of(fetches),
    fetches,
    pages: builder.pages,
    addresses: builder.addresses,
    sites: builder.sites.names,
    shapes: builder.shapes.names,
    workers: builder.workers.names,
  }
}

type Builder {
  pages: List<Address> = [],
  spellings: Numbering = Numbering(),
  addresses: List<Size> = [],
  // Each address's number by its site and path, and its first spelling by its number.
  address_numbers: Map<(Text, Text), Size> = Map(),
  first_spellings: List<Address> = [],
  sites: Numbering = Numbering(),
  shapes: Numbering = Numbering(),
  workers: Numbering = Numbering(),
  fingerprints: Numbering = Numbering(),
}
  claim @addresses.size == @pages.size
  claim every at, page in @pages {
    @address_numbers.get((page.site, page.path)) == @addresses[at]
  }
  claim every (site, path), number in @address_numbers {
    @first_spellings.get(number) is some(first) and first.site == site and first.path == path
  }

fn Builder.page_number(edit self, address: Address) -> Size {
  number = @spellings.number_of(address.text)
  if number == @pages.size {
    @addresses.push(@address_number(address))
    @pages.push(address)
  }

  number
}

fn Builder.address_number(edit self, address: Address) -> Size {
  next = @first_spellings.size
  number = copy @address_numbers.get_or_insert((address.site, address.path), next)
  if number == next { @first_spellings.push(address) }
  number
}

fn Builder.fetch(edit self, entry: Entry, page: Size, shape: Str) -> Fetch {
  Fetch {
    at: entry.at,
    page,
    referrer: entry.referrer.map(address => @page_number(address)),
    site: @sites.number_of(entry.address.site),
    family: @shapes.number_of(shape),
    worker: @workers.number_of(entry.worker),
    content: entry.fingerprint.map(fingerprint => @fingerprints.number_of(fingerprint)),
  }
}

fn finds_of(fetches: [Fetch]) -> List<Bool> {
  claim result.size == fetches.size
  claim every index in 0..fetches.size { result[index] == is_find(fetches, index) }

  first_sightings(fetches.map(fetch => fetch.content))
}

pub spec fn is_first(keys: [Size?], index: Int) -> Bool {
  keys[index] is not none and every earlier in 0..index { keys[earlier] != keys[index] }
}

// For each key, whether it's there and hasn't come before.
pub fn first_sightings(keys: [Size?]) -> List<Bool> {
  claim result.size == keys.size
  claim every index in 0..keys.size { result[index] == is_first(keys, index) }

  var seen = Set<Size>(), firsts = List<Bool>()
  for at, key in keys {
    invariant every number: Size { seen.has(number) == keys[..at].has(some(number)) }
    invariant firsts.size == at and every index in 0..at { firsts[index] == is_first(keys, index) }

    if key is some(number) {
      firsts.push(not seen.has(number))
      seen.add(number)
    } else {
      firsts.push(false)
    }
  }

  firsts
}

// The positions of the fetches that have each key, such as each site's, in order of time.
pub fn Crawl.grouped(self, key_count: Size, key_of: pure fn(Fetch) -> Size) -> List<List<Size>> {
  claim result.size == key_count
  claim every number, group in result {
    group == range_list(0, @fetches.size).filter(index => key_of(@fetches[index]) == number)
  }

  var groups = List.filled(key_count, List<Size>())
  for index, fetch in @fetches { groups[key_of(fetch)].push(index) }
  groups
}

pub spec fn is_unfetched_before(fetches: [Fetch], index: Int, page: Int) -> Bool {
  every earlier in 0..index { fetches[earlier].page != page }
}

// For each page, the position of its first fetch, or none if it's only ever named as a referrer.
pub fn Crawl.first_fetches(self) -> List<Size?> {
  claim result.size == @pages.size
  claim every page, first in result {
    if first is some(index) {
      index < @fetches.size
        and @fetches[index].page == page
        and is_unfetched_before(@fetches, index, page)
    } else {
      is_unfetched_before(@fetches, @fetches.size, page)
    }
  }

  var firsts = List<Size?>.filled(@pages.size, none)
  for index, fetch in reverse @fetches { firsts[fetch.page] = index }
  firsts
}
