// What the crawl would lose if more of its addresses were excluded.
import ./crawl { Crawl, Fetch }
import ./exclusion { Exclusion, blocked_by, excluded, with_cap }
import ./lost_content
import ./places { place }
import ./report { Report }
import ./routes { Web, has_route, has_seed_route, is_web_of }
import ./safe_cap { SafeCap, fetches_saved, is_safe_cap }

// What becomes of a page. One that's `stranded` isn't excluded, but every route to it passes
// through a page that is.
pub type Fate = kept | excluded | stranded | already_gone

pub fn Fate.is_lost(self) -> Bool { self is :excluded | :stranded }

pub data Loss {
  // The fate of each page.
  fates: List<Fate>,
  // How many logged pages would lose their route in, of each kind.
  excluded: Size,
  stranded: Size,
  // How many fetches were of those pages.
  fetches: Size,
  // The real pages that would go with them: one fetch for each fingerprint that no kept page has.
  real_pages: List<Size>,
  // How many logged pages keep a route, but none from a seed. The figures above count them as kept.
  in_doubt: Size,
}

pub data Preview { loss: Loss, safe: SafeCap }

// What adding an exclusion would lose, beyond what the others already do, and its pattern's safe
// cap. They're worked out together, since matching the patterns is much of the work for both.
pub fn preview(report: Report, others: [Exclusion], added: Exclusion) -> Preview {
  spec pages = report.crawl.pages
  spec loss = result.loss
  claim is_loss(
    loss,
    report.crawl,
    report.web,
    excluded(report, others),
    excluded(report, others + [added]),
  )

  spec safest = Exclusion { ..added, cap: result.safe.cap }
  claim is_safe_cap(report, others, safest)
  claim result.safe.fetches == fetches_saved(report, others, safest)

  // The harm would be advice that the figures belie, whichever cap is being tried.
  claim loss.real_pages.is_empty() == (added.cap >= result.safe.cap)

  // No page that an outright exclusion matches is shown as kept, and a pattern that matches none
  // costs nothing.
  claim every page, it in pages {
    if added.cap == 0 and added.pattern.describes(it) { loss.fates.get(page) != :kept }
  }

  claim if not pages.any(it => added.pattern.describes(it)) { is_free(loss) }

  // Nor is a page that's past the cap, and only such a page is counted as matched.
  claim every page, fate in loss.fates {
    if place(report.crawl, report.lineup, added.pattern, page) > added.cap {
      fate != :kept
    } else {
      fate != :excluded
    }
  }

  before = blocked_by(report, others)
  places = report.lineup.places(report.crawl, added.pattern)
  after = with_cap(before, places, added.cap)
  safe = safe_cap.find(report, before, places)
  proof exclusion.one_more(report, others, added, places)
  proof safe_cap.is_found(report, others, added.pattern, places, safe)
  found = Loss.of(report.crawl, report.web, before, after)
  proof lists_any_loss(found, report, before, after)
  prove if not pages.any(it => added.pattern.describes(it)) { is_free(found) } by {
    prove before == after
    no_change_is_free(found, report.crawl, report.web, after)
  }

  Preview { loss: found, safe }
}

proof fn lists_any_loss(loss: Loss, report: Report, before: [Bool], after: [Bool]) {
  require are_real_pages(loss.real_pages, report.crawl.fetches, report.web, before, after)
  claim loss.real_pages.is_empty() == not safe_cap.loses_real_page(report, before, after)

  prove if not loss.real_pages.is_empty() { loss.real_pages[0] < report.crawl.fetches.size }
}

spec fn is_free(loss: Loss) -> Bool {
  loss.excluded + loss.stranded + loss.fetches + loss.real_pages.size == 0
}

proof fn no_change_is_free(loss: Loss, crawl: Crawl, web: Web, blocked: [Bool]) {
  require is_loss(loss, crawl, web, blocked, blocked)
  claim is_free(loss)
}

// What the exclusions lose together, which can be more than the sum of what each would alone.
pub fn total(report: Report, chosen: [Exclusion]) -> Loss {
  claim is_loss(result, report.crawl, report.web, excluded(report, []), excluded(report, chosen))

  // No logged page drops out of the total unseen, as one that never had a route would.
  claim every fetch in report.crawl.fetches {
    result.fates.get(fetch.page) is some(:kept | :excluded | :stranded)
  }

  // The entrances give every logged page a route, and with no exclusions nothing is blocked.
  before = blocked_by(report, [])
  prove every fetch in report.crawl.fetches { has_route(report.web, before, fetch.page) } by {
    routes.none_blocked(report.web, before, fetch.page)
  }

  Loss.of(report.crawl, report.web, before, blocked_by(report, chosen))
}

// All that a preview says, if the pages in `before` were blocked, and now those in `after` are.
spec fn is_loss(loss: Loss, crawl: Crawl, web: Web, before: [Bool], after: [Bool]) -> Bool {
  (fetches, pages) = (crawl.fetches, range_list(0, crawl.pages.size))
  after.size == crawl.pages.size
    and loss.excluded == pages.count(
      page => is_logged(fetches, page) and loses_route(web, before, after, page) and after[page]
    )
    and loss.stranded == pages.count(
      page => is_logged(fetches, page) and loses_route(web, before, after, page) and not after[page]
    )
    and loss.fetches == fetches.count(fetch => loses_route(web, before, after, fetch.page))
    and loss.in_doubt
      == pages.count(page => is_logged(fetches, page) and is_in_doubt(crawl, web, after, page))
    and are_fates(loss.fates, web, before, after)
    and are_real_pages(loss.real_pages, fetches, web, before, after)
}

pub spec fn loses_route(web: Web, before: [Bool], after: [Bool], page: Int) -> Bool {
  has_route(web, before, page) and not has_route(web, after, page)
}

spec fn is_in_doubt(crawl: Crawl, web: Web, blocked: [Bool], page: Int) -> Bool {
  has_route(web, blocked, page) and not has_seed_route(crawl, web, blocked, page)
}

spec fn is_logged(fetches: [Fetch], page: Int) -> Bool { fetches.any(fetch => fetch.page == page) }

spec fn are_fates(fates: [Fate], web: Web, before: [Bool], after: [Bool]) -> Bool {
  fates.size == after.size and every page, fate in fates {
    (fate == :kept) == has_route(web, after, page)
      and (fate == :excluded) == (loses_route(web, before, after, page) and after[page])
      and (fate == :stranded) == (loses_route(web, before, after, page) and not after[page])
  }
}

// Each fingerprint that's lost is listed just once, and no other is.
spec fn are_real_pages(
  listed: [Size],
  fetches: [Fetch],
  web: Web,
  before: [Bool],
  after: [Bool],
) -> Bool {
  every index in listed {
    index < fetches.size and loses_content(fetches, web, before, after, fetches[index])
  }
    and every fetch in fetches {
      if loses_content(fetches, web, before, after, fetch) {
        listed.any(index => fetches[index].content == fetch.content)
      }
    }
    and lost_content.have_different_content(fetches, listed)
}

// The fetch's page had a route, and no page with its fingerprint keeps one.
pub spec fn loses_content(
  fetches: [Fetch],
  web: Web,
  before: [Bool],
  after: [Bool],
  fetch: Fetch,
) -> Bool {
  fetch.content is not none
    and has_route(web, before, fetch.page)
    and not fetches.any(it => it.content == fetch.content and has_route(web, after, it.page))
}

// Compares the crawl with the pages in `before` blocked, and with those in `after` blocked.
fn Loss.of(crawl: Crawl, web: Web, before: [Bool], after: [Bool]) -> Loss {
  require before.size == after.size and after.size == web.links.size
  proved require after.size == crawl.pages.size and is_web_of(crawl, web)
  claim is_loss(result, crawl, web, before, after)
  claim every page, fate in result.fates {
    (fate != :kept or not after[page]) and (fate != :excluded or (after[page] and not before[page]))
  }

  // The harm would be to call an exclusion safe when it isn't. So any content that could be reached
  // before can still be reached on some page, or else is listed.
  claim every fetch in crawl.fetches {
    if fetch.content is not none and has_route(web, before, fetch.page) {
      crawl.fetches.any(it => it.content == fetch.content and has_route(web, after, it.page))
        or result.real_pages.any(index => crawl.fetches[index].content == fetch.content)
    }
  }

  // Nor may a guess pass in silence. If nothing's said of doubt, a seed leads to all that's kept.
  claim every fetch in crawl.fetches {
    if result.in_doubt == 0 and result.fates.get(fetch.page) == :kept {
      has_seed_route(crawl, web, after, fetch.page)
    }
  }

  from_seed = routes.reach_from_seeds(crawl, web, after)
  fates = fates_of(web, before, after, web.reach_beyond(after, from_seed))
  logged = logged_pages(crawl.fetches, fates.size)
  Loss {
    excluded: count_logged(fates, logged, :excluded),
    stranded: count_logged(fates, logged, :stranded),
    fetches: crawl.fetches.count(fetch => fates[fetch.page].is_lost()),
    real_pages: lost_content.find(crawl.fetches, fates),
    in_doubt: count_in_doubt(fates, logged, from_seed),
    fates,
  }
}

fn fates_of(web: Web, before: [Bool], after: [Bool], has: [Bool]) -> List<Fate> {
  proved require after.size == web.links.size and has.size == after.size
  proved require every page in 0..has.size { has[page] == has_route(web, after, page) }
  claim are_fates(result, web, before, after)

  had = web.reach(before)
  List.filled_by(had.size, page => fate(had[page], has[page], after[page]))
}

table fate(had_route: Bool, keeps_route: Bool, is_blocked: Bool) -> Fate {
  _     | true | _     => :kept
  false | _    | _     => :already_gone
  _     | _    | true  => :excluded
  _     | _    | false => :stranded
}

fn logged_pages(fetches: [Fetch], page_count: Size) -> List<Bool> {
  claim result.size == page_count
  claim every page in 0..page_count { result[page] == is_logged(fetches, page) }

  var logged = List.filled(page_count, false)
  for fetch in fetches { logged[fetch.page] = true }
  logged
}

fn count_logged(fates: [Fate], logged: [Bool], wanted: Fate) -> Size {
  require logged.size == fates.size
  claim result == range_list(0, fates.size).count(page => logged[page] and fates[page] == wanted)

  var count = 0
  for page in 0..fates.size {
    if logged[page] and fates[page] == wanted { count += 1 }
  }

  count
}

fn count_in_doubt(fates: [Fate], logged: [Bool], from_seed: [Bool]) -> Size {
  require logged.size == fates.size and from_seed.size == fates.size
  claim result == range_list(0, fates.size)
    .count(page => logged[page] and fates[page] == :kept and not from_seed[page])
  claim every page in 0..fates.size {
    if logged[page] and fates[page] == :kept and not from_seed[page] { result > 0 }
  }

  var count = 0
  for page in 0..fates.size {
    if logged[page] and fates[page] == :kept and not from_seed[page] { count += 1 }
  }

  count
}
