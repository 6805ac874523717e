// Capping every trap at once.
import ./exclusion { Exclusion, blocked_by, excluded, with_cap }
import ./loss { loses_content }
import ./pattern { Pattern }
import ./report { Report }
import ./safe_cap { fetches_saved, is_safe_cap }

// The exclusions to add after those that are chosen, and how many traps get none.
pub data Capping { added: List<Exclusion>, skipped: Size }

// Each trap is judged on top of those before it. Two that are safe alone may not be safe together,
// as when each has the other's copy of a page.
pub fn cap_every_trap(report: Report, chosen: [Exclusion]) -> Capping {
  claim every at, it in result.added {
    so_far = chosen + result.added[..at]
    is_safe_cap(report, so_far, it)
      and fetches_saved(report, so_far, it) > 0
      and every other in so_far { other.pattern != it.pattern }
  }

  // The harm would be a real page that the total only loses afterward.
  spec fetches = report.crawl.fetches
  spec none_blocked = excluded(report, [])
  claim every fetch in fetches {
    if loses_content(
      fetches,
      report.web,
      none_blocked,
      excluded(report, chosen + result.added),
      fetch,
    ) {
      loses_content(fetches, report.web, none_blocked, excluded(report, chosen), fetch)
    }
  }

  traps = report.traps()
  var added = List<Exclusion>(), blocked = blocked_by(report, chosen)
  for number in traps {
    pattern = Pattern.read(report.families[number].shape) else panic("a shape is a pattern")
    if chosen.any(it => it.pattern == pattern) or added.any(it => it.pattern == pattern) {
      continue
    }

    places = report.lineup.places(report.crawl, pattern)
    safe = safe_cap.find(report, blocked, places)
    if safe.fetches == 0 { continue }
    blocked = with_cap(blocked, places, safe.cap)
    added.push(Exclusion { pattern, cap: safe.cap })
  }

  Capping { skipped: traps.size - added.size, added }
}
