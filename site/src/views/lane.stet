// One site's row in the chart.
import ../chart/close_up
import ../chart/columns { Column, lane_height, middle }
import ../chart/span { width }
import ../rules/report { Lane }
import ../state/crew
import ../state/inspector
import ../state/log
import ../state/manners
import ../state/spotlight
import ../state/viewport
import ./track { Track }

// The most fetches in any bar. All lanes share this scale, so that they can be compared.
pub live tallest = crew.lanes.map(lane => columns.peak(added_up(in_view(lane)))).max() else 0

fn in_view(lane: Lane) -> List<Size> { columns.in_view(log.report, lane.fetches, viewport.shown) }

fn added_up(fetches: [Size]) -> List<Column> {
  columns.add_up(log.report, fetches, viewport.shown.column_length())
}

// `shade` is the path of the dry hours.
pub view SiteLane(lane: Lane, shade: Str) {
  live name = log.report.crawl.sites[lane.site]
  live fetches = in_view(lane)
  live bright = spotlight.shown.pick(log.report, @fetches)
  live hasty = @fetches.filter(index => manners.is_hasty[index])

  <div class="band lane" class.marked={inspector.marked_site == lane.site}>
    <div class="label">
      <b class.trapped={lane.has_trap} title={@name}>{@name}</b>
      <small>"{lane.new_pages.with_commas()} new of {lane.fetches.size.with_commas()}"</small>
    </div>
    <Track site={lane.site}>
      <svg
        viewBox="0 0 {width} {lane_height}"
        preserveAspectRatio="none"
        role="img"
        aria-label="Fetches from {@name}"
      >
        <path class="shade" d={shade}/>
        <path
          class="rule"
          d="M0 {if viewport.shown.is_close_up() { lane_height - 0.5 } else { middle }}H{width}"
        />
        if viewport.shown.is_close_up() {
          <path
            class="links hasty"
            d={close_up.hasty_links(log.report, lane.site, @hasty, viewport.shown)}
          />
        }
        if @bright.size < @fetches.size { <g class="faded"><Marks fetches={@fetches}/></g> }
        <g class="bright"><Marks fetches={@bright}/></g>
        if not viewport.shown.is_close_up() {
          flags = columns.flags(added_up(@hasty), viewport.shown)
          <path class="flag-rims" d={flags}/>
          <path class="flags hasty" d={flags}/>
        }
      </svg>
    </Track>
  </div>
}

view Marks(fetches: List<Size>) {
  if viewport.shown.is_close_up() {
    for mark in close_up.dots(log.report, fetches, viewport.shown) {
      <path class="dots {mark.outcome.name}" d={mark.path}/>
    }
  } else {
    for mark in columns.bars(added_up(fetches), viewport.shown, @tallest) {
      <path class="bars {mark.outcome.name}" d={mark.path}/>
    }
  }
}
