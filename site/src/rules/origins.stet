// How the crawler first came by each page. That's judged by the page's address, in all of its
// spellings, since a crawler may follow a redirect from one to another without logging it.
import ./crawl { Crawl, Fetch, first_positions, is_unfetched_before }

// A `redirect` is assumed from the spelling that was fetched first, and has that fetch's position.
pub type Origin = seed | known_beforehand | redirect(source: Size) | link

// Whether the first fetch of the page's address is of this spelling, and has no referrer.
pub spec fn is_seed(crawl: Crawl, page: Int) -> Bool {
  any index, fetch in crawl.fetches {
    fetch.page == page and fetch.referrer is none and is_first_of_address(crawl, index, page)
  }
}

// Whether the page is a referrer at an earlier time than any fetch of its address, as happens when
// a log starts in the middle of a crawl. The same instant won't do, since workers log as they
// finish.
pub spec fn is_known_beforehand(crawl: Crawl, page: Int) -> Bool {
  any fetch in crawl.fetches {
    fetch.referrer is some(from)
      and from == page
      and every it in crawl.fetches { not is_of_address(crawl, it, page) or it.at > fetch.at }
  }
}

pub spec fn is_certain(crawl: Crawl, page: Int) -> Bool {
  is_seed(crawl, page) or is_known_beforehand(crawl, page)
}

// Whether the page turns up with no link to it, once another spelling has been fetched.
pub spec fn is_redirected(crawl: Crawl, page: Int) -> Bool {
  turns_up_unlinked(crawl.fetches, page) and not is_certain(crawl, page)
}

pub spec fn is_assumed_redirect(crawl: Crawl, from: Int, to: Int) -> Bool {
  is_redirected(crawl, to) and any index, fetch in crawl.fetches {
    fetch.page == from and is_first_of_address(crawl, index, to)
  }
}

// The page's first fetch has no referrer, or it's a referrer at an earlier time than any fetch of
// it.
pub spec fn turns_up_unlinked(fetches: [Fetch], page: Int) -> Bool {
  any index, fetch in fetches {
    if fetch.referrer is some(from) {
      from == page and every it in fetches { it.page != page or it.at > fetch.at }
    } else {
      fetch.page == page and is_unfetched_before(fetches, index, page)
    }
  }
}

pub spec fn is_of_address(crawl: Crawl, fetch: Fetch, page: Int) -> Bool {
  crawl.address_numbers.get(fetch.page) == crawl.address_numbers.get(page)
}

pub spec fn is_first_of_address(crawl: Crawl, index: Int, page: Int) -> Bool {
  0 <= index < crawl.fetches.size
    and is_of_address(crawl, crawl.fetches[index], page)
    and every earlier in 0..index { not is_of_address(crawl, crawl.fetches[earlier], page) }
}

pub spec fn is_origin(crawl: Crawl, page: Int, origin: Origin) -> Bool {
  (origin == :seed) == is_seed(crawl, page)
    and (origin is :seed | :known_beforehand) == is_certain(crawl, page)
    and (origin is :redirect(_)) == is_redirected(crawl, page)
    and if origin is :redirect(source) { is_first_of_address(crawl, source, page) }
}

pub spec fn are_origins(crawl: Crawl, found: [Origin]) -> Bool {
  found.size == crawl.pages.size and every page, origin in found { is_origin(crawl, page, origin) }
}

pub fn origins_of(crawl: Crawl) -> List<Origin> {
  claim are_origins(crawl, result)

  (fetches, count) = (crawl.fetches, crawl.pages.size)
  of_page = crawl.first_fetches()
  of_address = first_positions(fetches.map(it => some(crawl.address_numbers[it.page])), count)
  namings = first_positions(fetches.map(it => it.referrer), count)
  List.filled_by(
    count,
    page => origin(fetches, of_page[page], of_address[crawl.address_numbers[page]], namings[page]),
  )
}

// These are the positions of the first fetch of a page, of its address, and with it as the
// referrer.
fn origin(fetches: [Fetch], of_page: Size?, of_address: Size?, naming: Size?) -> Origin {
  has_no_referrer = of_page is some(index) and fetches[index].referrer is none
  if has_no_referrer and of_page == of_address { return :seed }
  if is_sooner(fetches, naming, of_address) { return :known_beforehand }
  if not has_no_referrer and not is_sooner(fetches, naming, of_page) { return :link }
  :redirect(of_address else panic("a page whose address is never fetched is known beforehand"))
}

// A fetch that never happened is later than any that did.
fn is_sooner(fetches: [Fetch], one: Size?, other: Size?) -> Bool {
  first = one else return false
  second = other else return true
  fetches[first].at < fetches[second].at
}
