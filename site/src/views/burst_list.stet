// The impolite bursts in a table, with the largest first.
import fields
import extra/data_table
import ../rules/politeness { Burst }
import ../state/crew
import ../state/inspector
import ../state/log
import ../state/manners
import ../words
import ./worker_choice

data Row { site_name: Text, burst: Burst }
Row is fields.Fields

pub view BurstList() {
  live rows =
    manners.bursts.map(burst => Row { site_name: log.report.crawl.sites[burst.site], burst })
  live columns = [
    data_table.column("site_name", "Site", cell_class: "wrap"),
    data_table.column("burst.fetch_count", "Fetches"),
    data_table.column("burst.shortest_gap", "Closest"),
  ]
  live table = data_table.table(
    @rows,
    row => "{row.burst.site} {row.burst.start}",
    @columns,
    default_sort: "-burst.fetch_count",
  )

  <label class="setting">
    "A polite gap is at least"
    <select value={manners.least_gap} on.change={manners.set_least_gap(value)}>
      for millis in manners.gap_choices { <option value="{millis}">{words.length(millis)}</option> }
    </select>
  </label>
  <p class="lead">
    "{words.fetches(manners.hasty_count)} came too soon. "
    "Gaps are measured for each site across all workers, as its server felt them."
    if crew.picked is some(worker) {
      " Only the bursts that {worker_choice.name_of(worker)} took part in are listed, each in full."
    }
  </p>
  if not @rows.is_empty() {
    <data_table.Table table={@table} label="Bursts" cards={false}>
      view cell(row, field) {
        match field {
          "site_name" => <SiteCell name={row.site_name} burst={row.burst}/>
          "burst.fetch_count" => "{row.burst.fetch_count.with_commas()}"
          else => "{words.length(row.burst.shortest_gap)}"
        }
      }
    </data_table.Table>
    <data_table.Footer table={@table}/>
  }
}

view SiteCell(name: Str, burst: Burst) {
  <button
    class="plain row-link"
    aria-label="{name} at {words.moment(burst.start)}"
    on.click={inspector.visit(burst.site, burst.start, burst.end)}
  >
    {name}
  </button>
  <small class="under">
    <span>{words.moment(burst.start)}</span>
    if burst.is_collision {
      <span class="hasty">"{burst.workers.size} workers, each polite alone"</span>
    } else if burst.workers.size > 1 {
      <span>"{burst.workers.size} workers"</span>
    }
  </small>
}
