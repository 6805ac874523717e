// Capping every trap at once.
import ./crawl { Fetch }
import ./exclusion { Exclusion, blocked_by, excluded, with_cap }
import ./loss { loses_content }
import ./pattern { Pattern }
import ./report { Report }
import ./safe_cap { fetches_saved, is_safe_cap, loses_real_page }

// The exclusions to add after those that are chosen, and how many traps get none.
pub data Capping { added: List<Exclusion>, skipped: Size }

// Each trap is judged on top of those before it. Two that are safe alone may not be safe together,
// as when each has the other's copy of a page.
pub fn cap_every_trap(report: Report, chosen: [Exclusion]) -> Capping {
  claim every at, it in result.added { is_worth_adding(report, chosen + result.added[..at], it) }

  // The harm would be a real page that the total only loses afterward.
  claim every fetch in report.crawl.fetches {
    if is_lost_to(report, chosen + result.added, fetch) { is_lost_to(report, chosen, fetch) }
  }

  traps = report.traps()
  var all = chosen.list(), blocked = blocked_by(report, chosen)
  for number in traps {
    invariant chosen.is_prefix_of(all) and blocked == excluded(report, all)

    // Each step loses nothing on top of those before it, so all of them together lose nothing.
    invariant every fetch in report.crawl.fetches {
      if is_lost_to(report, all, fetch) { is_lost_to(report, chosen, fetch) }
    }

    pattern = Pattern.read(report.families[number].shape.text()) else panic("a shape is a pattern")
    if all.any(it => it.pattern == pattern) { continue }
    places = report.lineup.places(report.crawl, pattern)
    safe = safe_cap.find(report, blocked, places)
    if safe.fetches == 0 { continue }

    next = Exclusion { pattern, cap: safe.cap }
    proof safe_cap.is_found(report, all, next.pattern, places, safe)
    proof exclusion.one_more(report, all, next, places)
    proof loses_no_more(report, all, next)
    blocked = with_cap(blocked, places, safe.cap)
    all.push(next)
  }

  added = all[chosen.size..]
  Capping { added, skipped: traps.size - added.size }
}

// It's for a pattern that isn't chosen yet, has the safe cap, and saves a fetch.
spec fn is_worth_adding(report: Report, so_far: [Exclusion], added: Exclusion) -> Bool {
  is_safe_cap(report, so_far, added)
    and fetches_saved(report, so_far, added) > 0
    and every other in so_far { other.pattern != added.pattern }
}

// Whether the total of these exclusions counts the fetch's fingerprint as a real page that's lost.
spec fn is_lost_to(report: Report, exclusions: [Exclusion], fetch: Fetch) -> Bool {
  (before, after) = (excluded(report, []), excluded(report, exclusions))
  loses_content(report.crawl.fetches, report.web, before, after, fetch)
}

proof fn loses_no_more(report: Report, so_far: [Exclusion], added: Exclusion) {
  require not loses_real_page(report, excluded(report, so_far), excluded(report, so_far + [added]))
  claim every fetch in report.crawl.fetches {
    if is_lost_to(report, so_far + [added], fetch) { is_lost_to(report, so_far, fetch) }
  }
}
