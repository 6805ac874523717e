// The running total of new pages, and the bands that mark the dry hours.
import ../rules/dry_hours { Spell }
import ../rules/report { Report }
import ./columns { box }
import ./span { Span, width }

pub const height = 120.0
const headroom = 8.0
const footroom = 2.0
const sample_count = 500

// The totals at the chart's bottom and top.
pub data Scale { low: Int, high: Int }

// How many of these finds had been made by this time.
pub fn total_by(report: Report, finds: [Size], at: Int) -> Int {
  finds.partition_point(index => report.crawl.fetches[index].at <= at)
}

pub fn Scale.of(report: Report, finds: [Size], span: Span) -> Scale {
  Scale {
    low: total_by(report, finds, span.first() - 1),
    high: total_by(report, finds, span.last()),
  }
}

fn Scale.y_of(self, total: Int) -> F64 {
  share = F64(total - @low) / F64(max(@high - @low, 1))
  height - footroom - share * (height - headroom - footroom)
}

// The curve is flat between finds, so it only has corners where the total changes.
pub fn line(report: Report, finds: [Size], span: Span, scale: Scale) -> Text {
  var total = total_by(report, finds, span.first() - 1)
  var path = "M0 {scale.y_of(total).to_fixed(1)}"
  for sample in 1..=sample_count {
    across = F64(sample) / F64(sample_count)
    now = total_by(report, finds, span.time_at(across))
    if now == total { continue }
    path.add("H{(across * width).to_fixed(0)}V{scale.y_of(now).to_fixed(1)}")
    total = now
  }

  "{path}H{width}"
}

// The part of a dry spell that's in view.
pub data Band { key start: Int, left: F64, right: F64, hours: Size }

pub fn bands(spells: [Spell], span: Span) -> List<Band> {
  spells
    .filter(spell => spell.end() > span.first() and spell.start < span.last())
    .map(spell => Band {
      start: spell.start,
      left: max(span.x_of(spell.start), 0.0),
      right: min(span.x_of(spell.end()), width),
      hours: spell.hours,
    })
}

pub fn shade(bands: [Band], tall: F64) -> Text {
  bands.map(band => box(band.left, 0.0, band.right - band.left, tall)).join("")
}
