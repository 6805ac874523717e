// Writes down the fetches of a made-up crawl.
import csv
import random
import time
import ../log/entry { Entry }
import ../log/page { Address, Page }

// Monday, 5 October 2026, at midnight in UTC.
const monday = 1_791_158_400_000

// The crawler's machine was off for five hours, early on Thursday.
const outage_at = 74.0
const outage_hours = 5.0

// Hours of running are counted from the start of the week, and leave out the outage.
pub const last_hour = 168.0 - outage_hours
pub const worker_count = 4

pub type Recorder { pub readonly entries: List<Entry> = [], pub dice: random.Rng }

pub fn Recorder.new() -> Recorder { Recorder { dice: random.new(7) } }

// Pages are given by their addresses. Fetches with the same `content` get the same
// fingerprint, and an empty `from` or `content` means that there was none.
pub fn Recorder.fetch(
  edit self,
  hour: F64,
  page: Str,
  from: Str,
  content: Str,
  worker: Int? = none,
) {
  clock_hour = if hour < outage_at { hour } else { hour + outage_hours }
  millis = (clock_hour * 3_600_000.0).round().to_int() else panic("the hour is in the week")
  number = worker else @dice.below(worker_count)
  @entries.push(Entry {
    at: monday + millis,
    page: page_of(page),
    referrer: if from.is_empty() { none } else { page_of(from) },
    fingerprint: if content.is_empty() { none } else { fingerprint_of(content) },
    worker: "worker-{number + 1}",
  })
}

// A page whose content is its own.
pub fn Recorder.find(edit self, hour: F64, page: Str, from: Str, worker: Int? = none) {
  @fetch(hour, page, from, page, worker: worker)
}

// Rising hours, spread unevenly from `start` to `end`. They crowd toward the end if `bend` is
// below 1.
pub fn Recorder.hours(edit self, count: Size, start: F64, end: F64, bend: F64 = 1.0) -> List<F64> {
  var hours = List<F64>(), total = 0.0, pace = 1.0
  for _ in 0..count {
    if @dice.chance(0.02) { pace = 0.6 + @dice.float() }
    hours.push(total)
    total += pace * (0.4 + @dice.float())
  }

  hours.map(it => start + (end - start) * (it / total).pow(bend))
}

fn page_of(address: Str) -> Page {
  (site, path) = address.cut('/')
  Page { url: "https://{address}", site, path: "/{path else ""}" }
}

// This is FNV-1a, which is enough to make the log look like a real one.
fn fingerprint_of(content: Str) -> Text {
  var hash: u32 = 2_166_136_261
  for byte in content.bytes { hash = (hash ^ u32(byte)) *% 16_777_619 }
  Int(hash).hex(8)
}

pub fn to_csv(entries: [Entry]) -> Text {
  var writer = csv.Writer.for_programs(',', line_ending: :lf)
  writer.write_row(["time", "url", "referrer", "fingerprint", "worker"])
  for entry in entries.sorted_by(it => it.at) {
    moment = Moment.checked_from_ms(entry.at) else panic("an entry's time is a moment")
    referrer = entry.referrer?.url else ""
    writer.write_row([
      time.format_ms(moment),
      entry.page.url,
      referrer,
      entry.fingerprint else "",
      entry.worker,
    ])
  }

  writer.take_text()
}
