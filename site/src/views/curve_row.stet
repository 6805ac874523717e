// The chart's top row: the curve of new pages found, drawn over the dry hours.
import ../chart/curve { Band, Scale, height }
import ../chart/span { width }
import ../state/log
import ../state/spotlight
import ../state/viewport
import ./track { Track }

// A dry spell has to be this wide in the drawing to hold its caption.
const least_captioned = 110.0

live surviving = spotlight.shown.surviving_finds(log.report)

pub view Curve(bands: List<Band>) {
  live found = Scale.of(log.report, log.report.finds, viewport.shown)
  live scale = if @surviving is some(finds) {
    Scale { ..@found, low: Scale.of(log.report, finds, viewport.shown).low }
  } else {
    @found
  }

  live line = curve.line(log.report, log.report.finds, viewport.shown, @scale)

  <div class="band curve">
    <div class="label">
      <b class="found">"New pages found"</b>
      <small>"{(@found.high - @found.low).with_commas()} in view"</small>
      if @surviving is some(finds) {
        <small class="hasty">"╌ {finds.size.with_commas()} in all, if excluded"</small>
      }
    </div>
    <Track site={none}>
      <svg
        class="found"
        viewBox="0 0 {width} {height}"
        preserveAspectRatio="none"
        role="img"
        aria-label="The running total of new pages"
      >
        <path class="area" d="{@line}V{height}H0z"/>
        <path class="shade" d={curve.shade(bands, height)}/>
        if @surviving is some(finds) {
          <path class="forecast hasty" d={curve.line(log.report, finds, viewport.shown, @scale)}/>
        }
        <path class="line" d={@line}/>
      </svg>
      if @scale.high > @scale.low {
        <span class="total high">{@scale.high.with_commas()}</span>
      }
      <span class="total low">{@scale.low.with_commas()}</span>
      for band in bands {
        if band.right - band.left >= least_captioned {
          total = curve.total_by(log.report, log.report.finds, band.start)
          <Caption
            band={band}
            is_above={total - @scale.low < @scale.high - total or @scale.high == @scale.low}
          />
        }
      }
    </Track>
  </div>
}

// A caption keeps out of the way of the curve, which is flat there.
view Caption(band: Band, is_above: Bool) {
  <span
    class="caption"
    class.above={is_above}
    style.left="{band.left / 10.0}%"
    style.width="{(band.right - band.left) / 10.0}%"
  >
    <b>"{band.hours} h"</b>
    " of nothing new"
  </span>
}
