// One site's row in the chart.
import ../chart/columns { Column, lane_height, middle }
import ../chart/span { width }
import ../rules/report { Lane }
import ../state/exclusions
import ../state/log
import ../state/viewport
import ./track { Track }

// The most fetches in any bar. All lanes share this scale, so that they can be compared.
pub live tallest = log.report.lanes.map(lane => columns.peak(added_up(in_view(lane)))).max() else 0

fn in_view(lane: Lane) -> List<Size> { columns.in_view(log.report, lane.fetches, viewport.shown) }

fn added_up(fetches: [Size]) -> List<Column> {
  columns.add_up(log.report, fetches, viewport.shown.column_length())
}

// `shade` is the path of the dry hours.
pub view SiteLane(lane: Lane, shade: Str) {
  live name = log.report.crawl.sites[lane.site]
  live fetches = in_view(lane)
  live bright = exclusions.spotlight.pick(log.report, @fetches)

  <div class="band lane">
    <div class="label">
      <b class.trapped={lane.has_trap} title={@name}>{@name}</b>
      <small>"{lane.new_pages.with_commas()} new of {lane.fetches.size.with_commas()}"</small>
    </div>
    <Track>
      <svg
        viewBox="0 0 {width} {lane_height}"
        preserveAspectRatio="none"
        role="img"
        aria-label="Fetches from {@name}"
      >
        <path class="shade" d={shade}/>
        <path class="rule" d="M0 {middle}H{width}"/>
        if @bright.size < @fetches.size { <g class="faded"><Bars fetches={@fetches}/></g> }
        <g class="bright"><Bars fetches={@bright}/></g>
      </svg>
    </Track>
  </div>
}

view Bars(fetches: List<Size>) {
  for mark in columns.bars(added_up(fetches), viewport.shown, @tallest) {
    <path class="bars {mark.outcome.name}" d={mark.path}/>
  }
}
