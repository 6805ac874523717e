// What the crawl would lose if more of its addresses were excluded.
import ./crawl { Crawl, Fetch }
import ./lost_content
import ./pattern { Pattern }
import ./routes { Web, has_route }

// What becomes of a page. One that's `stranded` matches no exclusion, but every route to it passes
// through a page that does.
pub type Fate = kept | excluded | stranded | already_gone

pub fn Fate.is_lost(self) -> Bool { self is :excluded | :stranded }

pub data Loss {
  // The fate of each page.
  fates: List<Fate>,
  // How many logged pages would lose their route in, of each kind.
  excluded: Size,
  stranded: Size,
  // How many fetches were of those pages.
  fetches: Size,
  // The real pages that would go with them: one fetch for each fingerprint that no kept page has.
  real_pages: List<Size>,
}

// What adding a pattern would lose, beyond what the other exclusions already do.
pub fn preview(crawl: Crawl, web: Web, others: [Pattern], pattern: Pattern) -> Loss {
  Loss.of(crawl, web, blocked_by(crawl, others), blocked_by(crawl, others.list() + [pattern]))
}

// What the exclusions lose together, which can be more than the sum of what each would alone.
pub fn total(crawl: Crawl, web: Web, patterns: [Pattern]) -> Loss {
  Loss.of(crawl, web, blocked_by(crawl, []), blocked_by(crawl, patterns))
}

fn blocked_by(crawl: Crawl, patterns: [Pattern]) -> List<Bool> {
  crawl.pages.map(address => patterns.any(pattern => pattern.matches(address)))
}

spec fn loses_route(web: Web, before: [Bool], after: [Bool], page: Int) -> Bool {
  has_route(web, before, page) and not has_route(web, after, page)
}

spec fn is_logged(fetches: [Fetch], page: Int) -> Bool { fetches.any(fetch => fetch.page == page) }

// Compares the crawl with the pages in `before` blocked, and with those in `after` blocked.
fn Loss.of(crawl: Crawl, web: Web, before: [Bool], after: [Bool]) -> Loss {
  require before.size == after.size and after.size == web.links.size
  spec pages = range_list(0, web.links.size)
  claim result.excluded == pages.count(page => {
    is_logged(crawl.fetches, page) and loses_route(web, before, after, page) and after[page]
  })

  claim result.stranded == pages.count(page => {
    is_logged(crawl.fetches, page) and loses_route(web, before, after, page) and not after[page]
  })

  claim result.fetches == crawl.fetches.count(fetch => loses_route(web, before, after, fetch.page))

  // The harm would be to call an exclusion safe when it isn't. So any content that could be reached
  // before can still be reached at some address, or else is listed.
  claim every fetch in crawl.fetches {
    if fetch.content is not none and has_route(web, before, fetch.page) {
      crawl.fetches.any(it => it.content == fetch.content and has_route(web, after, it.page))
        or result.real_pages.any(index => crawl.fetches[index].content == fetch.content)
    }
  }

  fates = fates_of(web, before, after)
  logged = logged_pages(crawl.fetches, fates.size)
  Loss {
    excluded: count_logged(fates, logged, :excluded),
    stranded: count_logged(fates, logged, :stranded),
    fetches: crawl.fetches.count(fetch => fates[fetch.page].is_lost()),
    real_pages: lost_content.find(crawl.fetches, fates),
    fates,
  }
}

fn fates_of(web: Web, before: [Bool], after: [Bool]) -> List<Fate> {
  claim result.size == web.links.size
  claim every page, fate in result {
    (fate == :kept) == has_route(web, after, page)
      and (fate == :excluded) == (loses_route(web, before, after, page) and after[page])
      and (fate == :stranded) == (loses_route(web, before, after, page) and not after[page])
  }

  (had, has) = (web.reach(before), web.reach(after))
  List.filled_by(had.size, page => fate(had[page], has[page], after[page]))
}

table fate(had_route: Bool, keeps_route: Bool, is_blocked: Bool) -> Fate {
  _     | true | _     => :kept
  false | _    | _     => :already_gone
  _     | _    | true  => :excluded
  _     | _    | false => :stranded
}

fn logged_pages(fetches: [Fetch], page_count: Size) -> List<Bool> {
  claim result.size == page_count
  claim every page in 0..page_count { result[page] == is_logged(fetches, page) }

  var logged = List.filled(page_count, false)
  for fetch in fetches { logged[fetch.page] = true }
  logged
}

fn count_logged(fates: [Fate], logged: [Bool], wanted: Fate) -> Size {
  require logged.size == fates.size
  claim result == range_list(0, fates.size).count(page => logged[page] and fates[page] == wanted)

  var count = 0
  for page in 0..fates.size {
    if logged[page] and fates[page] == wanted { count += 1 }
  }

  count
}
