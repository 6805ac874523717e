// Helpers that give the rules a log without opening the page. Its lines are as `csv_of` takes them.
import ../log/entry { Entry }
import ../log/reader
import ../rules/crawl { Crawl }
import ../rules/exclusion { Exclusion, read_cap }
import ../rules/pattern { Pattern }
import ../rules/report { Report }
import ./logs { csv_of }

pub fn crawl_of(lines: [Text]) -> Crawl { Crawl(entries_of(lines)) }

pub fn report_of(lines: [Text]) -> Report { Report(entries_of(lines)) }

// Reads a pattern, which a space and a cap may follow.
pub fn exclusion_of(text: Str) -> Exclusion {
  (pattern, cap) = text.cut(' ')
  Exclusion {
    pattern: Pattern.read(pattern) else panic("a pattern"),
    cap: read_cap(cap else "") else panic("a cap"),
  }
}

fn entries_of(lines: [Text]) -> List<Entry> {
  reading = reader.read(csv_of(lines)) catch _ { panic("the lines are a log") }
  expect reading.skipped.is_empty()
  reading.entries
}
