// The real pages that an exclusion would cost, by site.
import ../rules/loss { Loss }
import ../rules/report { Report }
import ../state/inspector
import ../state/log

type Line = site(number: Size, is_cut_off: Bool) | page(Size)

// What nobody would guess from the pattern comes first: whole sites, and then stranded pages.
fn lines_of(report: Report, loss: Loss) -> List<Line> {
  fetches = report.crawl.fetches
  kept_sites = Set.of(fetches.filter(it => loss.fates[it.page] == :kept).map(it => it.site))
  by_site = loss.real_pages.group_by(index => fetches[index].site)

  var lines = List<Line>()
  for site in by_site.keys().sorted_by(it => kept_sites.has(it)) {
    lines.push(:site(site, not kept_sites.has(site)))
    pages = by_site[site].map(index => fetches[index].page)
    for page in pages.sorted_by(it => loss.fates[it] != :stranded) { lines.push(:page(page)) }
  }

  lines
}

pub view RealPages(loss: Loss) {
  live lines = lines_of(log.report, loss)

  if not @lines.is_empty() {
    <ul class="real-pages" aria-label="Real pages lost" tabindex="0">
      for at, line in @lines key at row_height 22 {
        match line {
          :site(number, is_cut_off) => <li class="site">
            <button
              type="button"
              class="link"
              title="Show its lane"
              on.click={inspector.reveal_lane(number)}
            >
              {log.report.crawl.sites[number]}
            </button>
            if is_cut_off { <span class="hasty">" · all of it is cut off"</span> }
          </li>
          :page(page) => <li class="page">
            <span class="address">{log.report.crawl.pages[page].path}</span>
            if loss.fates[page] == :stranded { <small>"stranded"</small> }
          </li>
        }
      }
    </ul>
  }
  if loss.stranded > 0 {
    <p>"A stranded page isn't excluded itself, but has no other logged route in."</p>
  }
}
