// The smallest cap that loses no real page.
import ./crawl { Fetch }
import ./exclusion { Cap, Exclusion, capped, excluded }
import ./least_caps { is_within }
import ./loss { loses_content, loses_route }
import ./pattern { Pattern }
import ./places { are_places }
import ./report { Report }
import ./routes { has_route }

// The cap, and how many fetches it would save.
pub data SafeCap { cap: Cap, fetches: Size }

// It loses no real page, and every smaller cap loses at least one.
pub spec fn is_safe_cap(report: Report, others: [Exclusion], added: Exclusion) -> Bool {
  before = excluded(report, others)
  not loses_real_page(report, before, excluded(report, others + [added])) and every cap: Cap {
    if cap < added.cap {
      loses_real_page(report, before, excluded(report, others + [Exclusion { ..added, cap }]))
    }
  }
}

pub spec fn fetches_saved(report: Report, others: [Exclusion], added: Exclusion) -> Int {
  fetches_lost(report, excluded(report, others), excluded(report, others + [added]))
}

// These two count as a preview does, with the pages in `before` blocked and then those in `after`.
pub spec fn loses_real_page(report: Report, before: [Bool], after: [Bool]) -> Bool {
  fetches = report.crawl.fetches
  any fetch in fetches { loses_content(fetches, report.web, before, after, fetch) }
}

pub spec fn fetches_lost(report: Report, before: [Bool], after: [Bool]) -> Int {
  report.crawl.fetches.count(fetch => loses_route(report.web, before, after, fetch.page))
}

// The safe cap of the pattern that gives these places, on top of the pages that are blocked.
pub fn find(report: Report, blocked: [Bool], places: [Size]) -> SafeCap {
  proved require blocked.size == report.crawl.pages.size and places.size == blocked.size
  claim is_safe_for(report, blocked, places, result)

  fetches = report.crawl.fetches
  least = least_caps.find(report.web, blocked, places)
  prove every page, it in least { has_route(report.web, blocked, page) == (it is not none) } by {
    least_caps.some_cap_keeps_route(report.web, blocked, places, least, page)
  }

  cap = cap_for_all_content(fetches, least)
  prove every other: Size {
    loses_real_page(report, blocked, capped(blocked, places, other)) == (other < cap)
  }

  SafeCap { cap, fetches: fetches.count(fetch => least[fetch.page] is some(it) and it > cap) }
}

pub spec fn is_safe_for(report: Report, blocked: [Bool], places: [Size], safe: SafeCap) -> Bool {
  safe.fetches == fetches_lost(report, blocked, capped(blocked, places, safe.cap))
    and every cap: Size {
      loses_real_page(report, blocked, capped(blocked, places, cap)) == (cap < safe.cap)
    }
}

// Says of the exclusions themselves what `find` says of their pages and places.
pub proof fn is_found(
  report: Report,
  others: [Exclusion],
  pattern: Pattern,
  places: [Size],
  safe: SafeCap,
) {
  require are_places(report.crawl, report.lineup, pattern, places)
  require is_safe_for(report, excluded(report, others), places, safe)
  claim is_safe_cap(report, others, Exclusion { pattern, cap: safe.cap })
  claim safe.fetches == fetches_saved(report, others, Exclusion { pattern, cap: safe.cap })

  prove every cap: Cap {
    excluded(report, others + [Exclusion { pattern, cap }])
      == capped(excluded(report, others), places, cap)
  }
}

// Each fingerprint needs just one of its pages, so it needs the least of their caps.
fn cap_for_all_content(fetches: [Fetch], least: [Size?]) -> Size {
  claim every cap: Size {
    (cap < result) == any fetch in fetches {
      fetch.content is not none
        and least.get(fetch.page) is some(some(_))
        and not is_kept_by(fetches, least, fetch.content, cap)
    }
  }

  var needs = List<Size?>.filled(fetches.size, none)
  for done, fetch in fetches {
    invariant every it in fetches[..done] {
      if it.content is some(content) and least.get(it.page) is some(some(cap)) {
        content < needs.size and is_within(needs[content], cap)
      }
    }

    invariant every content, need in needs {
      if need is some(cap) {
        any it in fetches {
          it.content == content and least.get(it.page) == some(some(cap))
        }
      }
    }

    content = fetch.content else continue
    cap = least[fetch.page] else continue
    needs[content] = min(cap, needs[content] else cap)
  }

  var most = Size(0)
  for done, need in needs {
    invariant every at in 0..done { (needs[at] else 0) <= most }

    most = max(most, need else 0)
  }

  most
}

spec fn is_kept_by(fetches: [Fetch], least: [Size?], content: Size?, cap: Int) -> Bool {
  any it in fetches {
    it.content == content and least.get(it.page) is some(found) and is_within(found, cap)
  }
}
