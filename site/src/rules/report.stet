// Everything about a log that doesn't depend on what the reader has chosen, worked out once.
import ../log/entry { Entry }
import ./crawl { Crawl }
import ./dry_hours { Spell }
import ./families { Family }
import ./politeness
import ./routes { Web }

// What a fetch came to.
pub table Outcome | label: Str {
  found           | "New page"
  repeated        | "Seen before"
  blank           | "No content"
  trapped         | "Wasted in a trap"
}

// One site's fetches, as their positions in the crawl.
pub data Lane { key site: Size, fetches: List<Size>, new_pages: Size, has_trap: Bool }

pub data Report {
  crawl: Crawl,
  web: Web,
  families: List<Family>,
  spells: List<Spell>,
  // The busiest site comes first.
  lanes: List<Lane>,
  // These two have an item for each fetch.
  outcomes: List<Outcome>,
  gaps: List<Int?>,
  // The positions of the fetches that found a new page.
  finds: List<Size>,
}

pub fn Report.new(take entries: List<Entry>) -> Report {
  require not entries.is_empty()

  crawl = Crawl(entries)
  all_families = families.families_of(crawl)
  positions = List.filled_by(crawl.fetches.size, index => Size(index))
  Report {
    web: Web.of(crawl),
    spells: dry_hours.spells_of(crawl),
    lanes: lanes_of(crawl, all_families),
    outcomes: positions.map(index => outcome_of(crawl, all_families, index)),
    gaps: politeness.gaps_of(crawl),
    finds: positions.filter(index => crawl.finds[index]),
    families: all_families,
    crawl,
  }
}

fn outcome_of(crawl: Crawl, all_families: [Family], index: Size) -> Outcome {
  fetch = crawl.fetches[index]
  if crawl.finds[index] { return :found }
  if all_families[fetch.family].verdict == :trap { return :trapped }
  if fetch.content is none { :blank } else { :repeated }
}

fn lanes_of(crawl: Crawl, all_families: [Family]) -> List<Lane> {
  groups = crawl.grouped(crawl.sites.size, fetch => fetch.site)
  lanes = List.filled_by(groups.size, site => Lane {
    site,
    fetches: groups[site],
    new_pages: groups[site].count(index => crawl.finds[index]),
    has_trap: groups[site].any(index => all_families[crawl.fetches[index].family].verdict == :trap),
  })

  lanes.sorted_by(lane => -Int(lane.fetches.size))
}

pub fn Report.start(self) -> Int { @crawl.fetches[0].at }

pub fn Report.end(self) -> Int { @crawl.fetches[@crawl.fetches.size - 1].at }

pub fn Report.count(self, outcome: Outcome) -> Size { @outcomes.count(it => it == outcome) }

// The numbers of the families that are traps, with the one that took the most fetches first.
pub fn Report.traps(self) -> List<Size> {
  numbers = List.filled_by(@families.size, number => Size(number))
  numbers
    .filter(number => @families[number].verdict == :trap)
    .sorted_by(number => -Int(@families[number].fetches.size))
}
