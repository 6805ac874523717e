// The chart: a lane for each site, under an axis of time.
import ../chart/columns { lane_height, middle }
import ../chart/span { width }
import ../rules/report { Lane }
import ../state/log
import ../state/viewport

live ticks = viewport.shown.ticks()

// All lanes share a scale, so that their bars can be compared.
live most = log.report.lanes.map(lane => columns.peak(columns_in(lane))).max() else 0

fn columns_in(lane: Lane) -> List<columns.Column> {
  fetches = columns.in_view(log.report, lane.fetches, viewport.shown)
  columns.add_up(log.report, fetches, viewport.shown.column_length())
}

pub view Timeline() {
  <section class="timeline" aria-label="Timeline">
    <div class="pinned"><Axis/></div>
    <div id="lanes" class="lanes">
      for lane in log.report.lanes row_height 44 { <SiteLane lane={lane}/> }
    </div>
  </section>
}

view Axis() {
  <div class="band axis">
    <span class="label">"UTC"</span>
    <div class="ticks">
      for tick in @ticks {
        <span class.midnight={tick.is_midnight} style.left="{tick.x / 10.0}%">{tick.label}</span>
      }
    </div>
  </div>
}

view SiteLane(lane: Lane) {
  live name = log.report.crawl.sites[lane.site]

  <div class="band lane">
    <div class="label">
      <b class.trapped={lane.has_trap}>{@name}</b>
      <small>"{lane.new_pages.with_commas()} new of {lane.fetches.size.with_commas()}"</small>
    </div>
    <svg
      viewBox="0 0 {width} {lane_height}"
      preserveAspectRatio="none"
      role="img"
      aria-label="Fetches from {@name}"
    >
      <path class="rule" d="M0 {middle}H{width}"/>
      for mark in columns.bars(columns_in(lane), viewport.shown, @most) {
        <path class="bars {mark.outcome.name}" d={mark.path}/>
      }
    </svg>
  </div>
}
