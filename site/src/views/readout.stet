// The card that follows the pointer over the chart, and the one that the keys bring up.
import ../chart/curve
import ../chart/probe { Probe }
import ../rules/report { Outcome }
import ../state/log
import ../state/manners
import ../state/pointing
import ../state/viewport
import ../words
import ./parts { Highlighted }

pub view Readout() {
  spot = pointing.spot else return

  if spot.site is not none and pointing.probe is none { return }

  <div
    class="readout"
    class.flipped={spot.across > 0.6}
    style.--x="{spot.x}px"
    style.--y="{spot.y}px"
  >
    if pointing.probe is some(probe) {
      <Mark probe={probe}/>
      <small>"Click to open its family"</small>
    } else {
      at = viewport.shown.time_at(spot.across)
      <p><b>{words.moment(at)}</b></p>
      <p>"{total_by(at)} so far"</p>
    }
  </div>
}

// It lies over the curve, on the side that's away from the mark.
pub view StepReadout() {
  step = pointing.step else return
  last = step.probe.fetches[step.probe.fetches.size - 1]

  <div class="readout stepped" class.at-start={step.across > 0.5} role="status">
    <p><b>{log.report.crawl.sites[step.site]}</b></p>
    <Mark probe={step.probe}/>
    <p>"{total_by(log.report.crawl.fetches[last].at)} so far, on all sites"</p>
    <small>"Enter opens its family"</small>
  </div>
}

fn total_by(at: Int) -> Text {
  words.new_pages(curve.total_by(log.report, log.report.finds, at))
}

view Mark(probe: Probe) {
  if viewport.shown.is_close_up() {
    <OneFetch index={probe.fetches[0]}/>
  } else {
    <Column probe={probe}/>
  }
}

view Column(probe: Probe) {
  live hasty_count = probe.fetches.count(index => manners.is_hasty[index])

  <p><b>{words.period(probe.start, probe.end)}</b></p>
  for outcome in Outcome.all {
    count = probe.fetches.count(index => log.report.outcomes[index] == outcome)
    if count > 0 {
      <p>
        <span class="swatch paint {outcome.name}"></span>
        "{outcome.label} "
        <b>{count.with_commas()}</b>
      </p>
    }
  }
  if @hasty_count > 0 {
    <p>
      <span class="swatch round paint hasty"></span>"Too soon "<b>{@hasty_count.with_commas()}</b>
    </p>
  }
  <p><Highlighted text={log.report.families[probe.family].shape.text()}/></p>
}

view OneFetch(index: Size) {
  live fetch = log.report.crawl.fetches[index]
  live outcome = log.report.outcomes[index]
  live worker = log.report.crawl.workers[@fetch.worker]

  <p>
    <b>"{words.date(@fetch.at)} {words.exact_clock(@fetch.at)}.{(@fetch.at % 1000).zero_pad(3)}"</b>
    if not @worker.is_empty() { " by {@worker}" }
  </p>
  <p class="address">{log.report.crawl.pages[@fetch.page].address().text()}</p>
  <p><span class="swatch paint {@outcome.name}"></span>{@outcome.label}</p>
  if log.report.gaps[index] is some(gap) {
    <p class.hasty={manners.is_hasty[index]}>"{words.length(gap)} after the site's last fetch"</p>
  }
}
