// Which fetches the chart draws brightly while an exclusion is in play. The rest are faded.
import ../rules/loss { Fate }
import ../rules/lost_content
import ../rules/report { Report }

pub type Spotlight = everything | lost(List<Fate>) | kept(List<Fate>)

pub fn Spotlight.pick(self, report: Report, fetches: [Size]) -> List<Size> {
  all = report.crawl.fetches
  match self {
    :everything => fetches
    :lost(fates) => fetches.filter(index => fates[all[index].page].is_lost())
    :kept(fates) => fetches.filter(index => fates[all[index].page] == :kept)
  }
}

// The finds whose content would still be reached on some page, if that's not all of them.
pub fn Spotlight.surviving_finds(self, report: Report) -> List<Size>? {
  fates = match self {
    :everything => return none
    :lost(it) | :kept(it) => it
  }

  kept = lost_content.kept_content(report.crawl.fetches, fates)
  finds =
    report.finds.filter(index => report.crawl.fetches[index].content is some(it) and kept.has(it))
  if finds.size < report.finds.size { finds } else { none }
}
