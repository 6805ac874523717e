// The smallest cap that loses no real page.
import ./crawl { Fetch }
import ./exclusion { Cap, Exclusion, excluded }
import ./least_caps
import ./loss { loses_content, loses_route }
import ./report { Report }

// The cap, and how many fetches it would save.
pub data SafeCap { cap: Cap, fetches: Size }

// It loses no real page, and every smaller cap loses at least one.
pub spec fn is_safe_cap(report: Report, others: [Exclusion], added: Exclusion) -> Bool {
  not loses_real_page(report, others, added) and every cap: Cap {
    if cap < added.cap { loses_real_page(report, others, Exclusion { ..added, cap }) }
  }
}

// These two say what the preview's own claims do.
pub spec fn loses_real_page(report: Report, others: [Exclusion], added: Exclusion) -> Bool {
  (before, after) = (excluded(report, others), excluded(report, others + [added]))
  fetches = report.crawl.fetches
  fetches.any(fetch => loses_content(fetches, report.web, before, after, fetch))
}

pub spec fn fetches_saved(report: Report, others: [Exclusion], added: Exclusion) -> Int {
  (before, after) = (excluded(report, others), excluded(report, others + [added]))
  report.crawl.fetches.count(fetch => loses_route(report.web, before, after, fetch.page))
}

// The safe cap of the pattern that gives these places, on top of the pages that are blocked.
pub fn find(report: Report, blocked: [Bool], places: [Size]) -> SafeCap {
  fetches = report.crawl.fetches
  least = least_caps.find(report.web, blocked, places)
  cap = cap_for_all_content(fetches, least)
  SafeCap { cap, fetches: fetches.count(fetch => least[fetch.page] is some(it) and it > cap) }
}

// Each fingerprint needs just one of its pages, so it needs the least of their caps.
fn cap_for_all_content(fetches: [Fetch], least: [Size?]) -> Size {
  var needs = List<Size?>.filled(fetches.size, none)
  for fetch in fetches {
    content = fetch.content else continue
    cap = least[fetch.page] else continue
    needs[content] = min(cap, needs[content] else cap)
  }

  var most = 0
  for need in needs { most = max(most, need else 0) }
  most
}
