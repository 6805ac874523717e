// Everything about a log that doesn't depend on what the reader has chosen, worked out once.
import ../log/entry { Entry }
import ./crawl { Crawl, by_time, is_find, is_record_of }
import ./dry_hours { Spell }
import ./families { Family }
import ./places { Lineup, is_lineup_of }
import ./politeness { is_gap }
import ./routes { Web, is_web_of }
import ./trap_rule { are_families_of, every_trap_repeats, is_repeat, is_trap }

// What a fetch came to.
pub table Outcome | label: Str {
  found           | "New page"
  repeated        | "Seen before"
  blank           | "No content"
  trapped         | "Wasted in a trap"
}

// One site's fetches, as their positions in the crawl.
pub data Lane { key site: Size, fetches: List<Size>, new_pages: Size, has_trap: Bool }

pub type Report {
  pub readonly crawl: Crawl,
  pub readonly web: Web,
  pub readonly lineup: Lineup,
  pub readonly families: List<Family>,
  pub readonly spells: List<Spell>,
  // The busiest site comes first.
  pub readonly lanes: List<Lane>,
  // These two have an item for each fetch.
  pub readonly outcomes: List<Outcome>,
  pub readonly gaps: List<Int?>,
  // The positions of the fetches that found a new page.
  pub readonly finds: List<Size>,
}
  claim is_web_of(@crawl, @web)
  claim is_lineup_of(@crawl, @lineup)
  claim are_families_of(@crawl, @families)
  claim @outcomes.size == @crawl.fetches.size and every index, outcome in @outcomes {
    is_new = is_find(@crawl.fetches, index)
    (outcome == :found) == is_new
      and (outcome == :trapped) == (not is_new and is_in_trap(@crawl, @families, index))
      and (outcome != :blank or @crawl.fetches[index].content is none)
      and (outcome != :repeated or @crawl.fetches[index].content is not none)
  }
  claim @finds == range_list(0, @crawl.fetches.size).filter(index => is_find(@crawl.fetches, index))
  claim @lanes.size == @crawl.sites.size and every site in 0..@crawl.sites.size {
    any lane in @lanes { lane.site == site }
  }
  claim every lane in @lanes {
    lane.fetches == range_list(0, @crawl.fetches.size)
        .filter(index => @crawl.fetches[index].site == lane.site)
      and lane.new_pages == lane.fetches.count(index => @crawl.finds.get(index) == true)
  }
  claim every lane in @lanes {
    lane.has_trap == any index, fetch in @crawl.fetches {
      fetch.site == lane.site and is_in_trap(@crawl, @families, index)
    }
  }
  claim @gaps.size == @crawl.fetches.size
    and every index, gap in @gaps { is_gap(@crawl.fetches, index, gap) }

pub spec fn is_in_trap(crawl: Crawl, all_families: [Family], index: Int) -> Bool {
  crawl.fetches.get(index) is some(fetch) and all_families.get(fetch.family)?.verdict == :trap
}

pub fn Report.new(take entries: List<Entry>) -> Report {
  require not entries.is_empty()
  claim is_record_of(result.crawl, by_time(old entries))

  crawl = Crawl(entries)
  all_families = families.families_of(crawl)
  positions = List.filled_by(crawl.fetches.size, index => Size(index))
  prove positions == range_list(0, crawl.fetches.size)
  proof filter_same(positions, index => crawl.finds[index], index => is_find(crawl.fetches, index))
  Report {
    web: Web.of(crawl),
    lineup: Lineup.of(crawl),
    spells: dry_hours.spells_of(crawl),
    lanes: lanes_of(crawl, all_families),
    outcomes: positions.map(index => outcome_of(crawl, all_families, index)),
    gaps: politeness.gaps_of(crawl),
    finds: positions.filter(index => crawl.finds[index]),
    families: all_families,
    crawl,
  }
}

fn outcome_of(crawl: Crawl, all_families: [Family], index: Size) -> Outcome {
  fetch = crawl.fetches[index]
  if crawl.finds[index] { return :found }
  if all_families[fetch.family].verdict == :trap { return :trapped }
  if fetch.content is none { :blank } else { :repeated }
}

fn lanes_of(crawl: Crawl, all_families: [Family]) -> List<Lane> {
  groups = crawl.grouped(crawl.sites.size, fetch => fetch.site)
  lanes = List.filled_by(groups.size, site => Lane {
    site,
    fetches: groups[site],
    new_pages: groups[site].count(index => crawl.finds[index]),
    has_trap: groups[site].any(index => all_families[crawl.fetches[index].family].verdict == :trap),
  })

  lanes.sorted_by(lane => -Int(lane.fetches.size))
}

pub fn Report.start(self) -> Int {
  claim @crawl.fetches.map(fetch => fetch.at).min() == result

  @crawl.fetches[0].at
}

pub fn Report.end(self) -> Int { @crawl.fetches[@crawl.fetches.size - 1].at }

// The numbers of the families that are traps, with the one that took the most fetches first.
pub fn Report.traps(self) -> List<Size> {
  claim is_permutation(
    result,
    range_list(0, @families.size).filter(number => is_trap(@crawl, @families[number].fetches)),
  )

  // Someone may block a trap on our word. So each has really brought content that we already had,
  // which neither an archive of new pages nor an outage does.
  claim every number in result {
    @families[number].fetches.any(index => is_repeat(@crawl, index))
  }

  proof every_trap_repeats(@crawl, @families)
  numbers = List.filled_by(@families.size, number => Size(number))
  prove numbers == range_list(0, @families.size)
  proof filter_same(
    numbers,
    number => @families[number].verdict == :trap,
    number => is_trap(@crawl, @families[number].fetches),
  )
  numbers
    .filter(number => @families[number].verdict == :trap)
    .sorted_by(number => -Int(@families[number].fetches.size))
}
