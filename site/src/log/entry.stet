// One line of a log, and how its cells are read.
import time
import zone
import ./address { Address }

// Milliseconds since 1970 began in UTC, up to the end of the year 9999.
pub type Millis = Int where 0 <= it <= time.max_millis

pub data Entry {
  at: Millis,
  address: Address,
  // This is none if the crawler followed no link, as with a seed or a revisit.
  referrer: Address?,
  // This is none if the fetch brought no content, as with an error or a redirect.
  fingerprint: Text?,
  worker: Text,
}

// The cells of a line as they were written. Those that the log lacks are empty.
pub data Cells { time: Str, url: Str, referrer: Str, fingerprint: Str, worker: Str, status: Str }

pub table Flaw | message: Str {
  malformed    | "isn't a whole row"
  bad_time     | "has a time that can't be read"
  bad_url      | "has an address that isn't a whole http or https URL"
  bad_referrer | "has a referrer that isn't a whole http or https URL"
}

pub fn Entry.read(cells: Cells) -> Entry {
  // A fetch that failed has no fingerprint, so it can't be a new page or a new address.
  claim if succeeds and says_it_failed(cells.status) { result.fingerprint is none }

  at = read_time(cells.time.trim()) else fail Flaw.bad_time
  address = Address.read(cells.url) else fail Flaw.bad_url
  var referrer: Address? = none
  if filled(cells.referrer) is some(written) {
    referrer = Address.read(written) else fail Flaw.bad_referrer
  }

  // An error page has a fingerprint too, but it's no find.
  has_failed = read_status(cells.status) is some(code) and not 200.0 <= code < 300.0
  fingerprint = if has_failed { none } else { filled(cells.fingerprint) }
  Entry { at, address, referrer, fingerprint, worker: filled(cells.worker) else "" }
}

spec fn says_it_failed(status: Str) -> Bool {
  if read_status(status) is some(code) { return not 200.0 <= code < 300.0 }
  text = status.lower_ascii()
  text.contains("error")
    or text.contains("fail")
    or text.contains("refused")
    or text.contains("timeout")
    or text.contains("timedout")
    or text.contains("timed out")
}

// Reads the number in "503", "503.0" or "HTTP/1.1 503 Service Unavailable".
fn read_status(cell: Str) -> F64? {
  word = try cell.words().list().first_where(it => not it.lower_ascii().starts_with("http"))
  word.to_float()
}

// The ways that logs write "nothing", in any case.
const blanks: List<Text> = [
  "",
  "-",
  "null",
  `\n`,
  "none",
  "nan",
  "na",
  "<na>",
  "n/a",
  "nil",
  "undefined",
]

fn filled(cell: Str) -> Text? {
  text = cell.trim()
  if blanks.any(blank => text.equals_no_case_ascii(blank)) { none } else { text }
}

// As seconds this would be in the year 5138, and as milliseconds it's in 1973.
const least_unix_millis = 1e11

// Anything larger is in some other unit, or is a date's digits run together.
const most_unix_millis = 1e13

// Reads ISO 8601, which is in UTC unless it has an offset, or Unix seconds or milliseconds.
fn read_time(text: Str) -> Millis? {
  if text.to_float() is some(number) {
    if number > most_unix_millis { return none }
    millis = if number < least_unix_millis { number * 1000.0 } else { number }
    return Millis.of(try millis.round().to_int())
  }

  parsed = try zone.parse_iso8601(text)
  clock = parsed.local_time()
  moment = parsed.moment() else clock.date.at(clock.time)
  Millis.of(moment.ms())
}
