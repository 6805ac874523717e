// An exclusion is a pattern and its cap, and this is which pages it blocks.
import ./pattern { Pattern }
import ./places { place }
import ./report { Report }

// How many of a pattern's addresses are let through on each site. With 0, it's excluded outright.
pub type Cap = Int where 0 <= it <= 999_999_999

pub data Exclusion { pattern: Pattern, cap: Cap = 0 }

// A blank is 0. Returns none for anything else but a whole number of up to nine digits.
pub fn read_cap(written: Str) -> Cap? {
  digits = written.trim()
  if digits.is_empty() { return 0 }
  if digits.size > 9 { return none }
  Cap(try digits.parse_digits(10))
}

// For each page, whether its place is past the cap of any of the exclusions.
pub spec fn excluded(report: Report, exclusions: [Exclusion]) -> [Bool] {
  range_list(0, report.crawl.pages.size).map(page => any it in exclusions {
    place(report.crawl, report.lineup, it.pattern, page) > it.cap
  })
}

pub fn blocked_by(report: Report, exclusions: [Exclusion]) -> List<Bool> {
  claim result == excluded(report, exclusions)

  var blocked = List.filled(report.crawl.pages.size, false)
  for exclusion in exclusions { blocked = exclusion.on_top_of(report, blocked) }
  blocked
}

// The pages that are blocked already, and those that this excludes.
pub fn Exclusion.on_top_of(self, report: Report, take blocked: List<Bool>) -> List<Bool> {
  proved require blocked.size == report.crawl.pages.size
  claim result.size == report.crawl.pages.size and every page, is_blocked in result {
    is_blocked == ((old blocked)[page] or place(report.crawl, report.lineup, @pattern, page) > @cap)
  }

  // An outright exclusion has no need of the places.
  if @cap == 0 {
    for page, address in report.crawl.pages {
      if not blocked[page] and @pattern.matches(address) { blocked[page] = true }
    }
  } else {
    for page, its_place in report.lineup.places(report.crawl, @pattern) {
      if its_place > @cap { blocked[page] = true }
    }
  }

  blocked
}
