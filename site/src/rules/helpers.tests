import ../log/entry { Entry }
import ../log/reader
import ./crawl { Crawl }
import ./exclusion { Exclusion, read_cap }
import ./pattern { Pattern }
import ./report { Report }

// Builds a crawl from lines of "seconds address referrer fingerprint worker", where "-" is nothing.
// An address with no scheme, such as "a/x", stands for "https://a/x". The worker may be left out.
pub fn crawl_of(lines: [Text]) -> Crawl { Crawl(entries_of(lines)) }

pub fn report_of(lines: [Text]) -> Report { Report(entries_of(lines)) }

// Reads a pattern, which a space and a cap may follow.
pub fn exclusion_of(text: Str) -> Exclusion {
  (pattern, cap) = text.cut(' ')
  Exclusion {
    pattern: Pattern.read(pattern) else panic("a pattern"),
    cap: read_cap(cap else "") else panic("a cap"),
  }
}

fn entries_of(lines: [Text]) -> List<Entry> {
  reading = reader.read(csv_of(lines)) catch _ { panic("the lines are a log") }
  expect reading.skipped.is_empty()
  reading.entries
}

pub fn csv_of(lines: [Text]) -> Text {
  var text = "time,url,referrer,fingerprint,worker\n"
  for line in lines {
    [seconds, page, from, fingerprint, ..] = line.words().list() else panic("four words or five")
    referrer = if from == "-" { "" } else { whole(from) }
    worker = line.words().list().get(4) else "w1"
    text.add("{seconds},{whole(page)},{referrer},{fingerprint},{worker}\n")
  }

  text
}

fn whole(address: Str) -> Text {
  if address.contains("://") { address } else { "https://{address}" }
}
