// An exclusion is a pattern and its cap, and this is which pages it blocks.
import ./pattern { Pattern }
import ./places { are_places, is_tally, place, take_place }
import ./report { Report }

// How many of a pattern's addresses are let through on each site. With 0, it's excluded outright.
pub type Cap = Int where 0 <= it <= 999_999_999

pub data Exclusion { pattern: Pattern, cap: Cap = 0 }

// A blank is 0. Returns none for anything else but a whole number of up to nine digits.
pub fn read_cap(written: Str) -> Cap? {
  digits = written.trim()
  if digits.is_empty() { return 0 }
  if digits.size > 9 { return none }
  Cap(try digits.parse_digits(10))
}

// For each page, whether its place is past the cap of any of the exclusions.
pub spec fn excluded(report: Report, exclusions: [Exclusion]) -> [Bool] {
  range_list(0, report.crawl.pages.size).map(page => any_excludes(report, exclusions, page))
}

pub spec fn any_excludes(report: Report, exclusions: [Exclusion], page: Int) -> Bool {
  any it in exclusions {
    place(report.crawl, report.lineup, it.pattern, page) > it.cap
  }
}

// One pass over the addresses serves all the exclusions, since there may be hundreds.
pub fn blocked_by(report: Report, exclusions: [Exclusion]) -> List<Bool> {
  claim result == excluded(report, exclusions)

  (outright, with_caps) =
    (exclusions.filter(it => it.cap == 0), exclusions.filter(it => it.cap > 0))
  var taken = List.filled(with_caps.size, Map<Text, Size>()), in_turn = List<Bool>()
  spec pages = report.lineup.pages
  for done, page in report.lineup.pages {
    invariant taken.size == with_caps.size
      and every at, it in with_caps { is_tally(taken[at], report.crawl, pages[..done], it.pattern) }
    invariant in_turn.size == done
      and every turn, it in in_turn { it == any_excludes(report, exclusions, pages[turn]) }

    spelling = report.crawl.pages[page]
    var is_blocked = outright.any(it => it.pattern.matches(spelling))
    for at, it in with_caps {
      invariant taken.size == with_caps.size and every other, tally in taken {
        is_tally(
          tally,
          report.crawl,
          pages[..if other < at { done + 1 } else { done }],
          with_caps[other].pattern,
        )
      }

      invariant is_blocked
        == (any_excludes(report, outright, page) or any_excludes(report, with_caps[..at], page))

      if it.pattern.matches(spelling) and take_place(edit taken[at], spelling.site) > it.cap {
        is_blocked = true
      }
    }

    in_turn.push(is_blocked)
  }

  report.lineup.turns.map(turn => in_turn[turn])
}

// The pages that are blocked already, and those whose place is past the cap.
pub spec fn capped(blocked: [Bool], places: [Size], cap: Int) -> [Bool] {
  range_list(0, blocked.size).map(page => blocked[page] or (places.get(page) else 0) > cap)
}

pub fn with_cap(blocked: [Bool], places: [Size], cap: Cap) -> List<Bool> {
  claim result == capped(blocked, places, cap)

  List.filled_by(blocked.size, page => blocked[page] or places[page] > cap)
}

pub proof fn one_more(report: Report, others: [Exclusion], added: Exclusion, places: [Size]) {
  require are_places(report.crawl, report.lineup, added.pattern, places)
  claim excluded(report, others + [added]) == capped(excluded(report, others), places, added.cap)
}
