// The trap rule as it's stated of a crawl's own fetches, for the claims on families and reports.
// Here `fetches` are a family's positions in the crawl, and `at`, `from` and `to` count along
// those.
import ./crawl { Crawl, Fetch, is_find }
import ./families { Family }

// Each family has all the fetches of its shape and no others, and is judged on those.
pub spec fn are_families_of(crawl: Crawl, families: [Family]) -> Bool {
  positions = range_list(0, crawl.fetches.size)
  families.size == crawl.shapes.size and every number, family in families {
    family.shape == crawl.shapes[number]
      and family.fetches == positions.filter(index => crawl.fetches[index].family == number)
      and is_judged(crawl, family)
  }
}

// The verdict follows the rule, and the evidence that's shown beside it is what the rule counted.
pub spec fn is_judged(crawl: Crawl, family: Family) -> Bool {
  (fetches, size) = (family.fetches, family.fetches.size)
  (family.verdict == :trap) == is_trap(crawl, fetches)
    and (if family.verdict == :fruitful {
      10 * new_pages(crawl, fetches, size * 3 / 4, size) > size - size * 3 / 4
    })
    and family.new_pages == new_pages(crawl, fetches, 0, size)
    and family.quarters.size == 4
    and every number, quarter in family.quarters {
      (from, to) = (size * number / 4, size * (number + 1) / 4)
      quarter.new_addresses == new_addresses(crawl, fetches, from, to)
        and quarter.new_pages == new_pages(crawl, fetches, from, to)
    }
}

pub spec fn is_trap(crawl: Crawl, fetches: [Size]) -> Bool {
  size = fetches.size
  multiplies_while_dry(crawl, fetches, size / 2, size * 3 / 4)
    and multiplies_while_dry(crawl, fetches, size * 3 / 4, size)
}

pub spec fn multiplies_while_dry(crawl: Crawl, fetches: [Size], from: Int, to: Int) -> Bool {
  (addresses, pages) =
    (new_addresses(crawl, fetches, from, to), new_pages(crawl, fetches, from, to))
  addresses >= 10 and 4 * addresses >= to - from and 10 * pages <= addresses
}

pub spec fn new_addresses(crawl: Crawl, fetches: [Size], from: Int, to: Int) -> Int {
  range_list(from, to).count(at => is_new_address(crawl, fetches, at))
}

pub spec fn new_pages(crawl: Crawl, fetches: [Size], from: Int, to: Int) -> Int {
  range_list(from, to).count(at => is_new_page(crawl, fetches, at))
}

pub spec fn is_new_page(crawl: Crawl, fetches: [Size], at: Int) -> Bool {
  fetches.get(at) is some(index) and index < crawl.fetches.size and is_find(crawl.fetches, index)
}

// Whether it's the family's first fetch to bring content from its address.
pub spec fn is_new_address(crawl: Crawl, fetches: [Size], at: Int) -> Bool {
  index = fetches.get(at) else return false
  fetch = crawl.fetches.get(index) else return false
  fetch.content is not none and every earlier in 0..at {
    if crawl.fetches.get(fetches[earlier]) is some(other) {
      not is_one_address(crawl, other, fetch) or other.content is none
    }
  }
}

// The scheme, the port and "www." don't tell addresses apart, though they do tell pages apart.
pub spec fn is_one_address(crawl: Crawl, one: Fetch, other: Fetch) -> Bool {
  (a, b) = (crawl.pages.get(one.page), crawl.pages.get(other.page))
  a?.site == b?.site and a?.path == b?.path
}

// Whether the fetch brought a fingerprint that an earlier one had.
pub spec fn is_repeat(crawl: Crawl, index: Int) -> Bool {
  fetch = crawl.fetches.get(index) else return false
  fetch.content is not none
    and any earlier in 0..index { crawl.fetches[earlier].content == fetch.content }
}

pub proof fn every_trap_repeats(crawl: Crawl, families: [Family]) {
  claim every family in families {
    if is_trap(crawl, family.fetches) { family.fetches.any(index => is_repeat(crawl, index)) }
  }
}
