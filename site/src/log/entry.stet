// One line of a log, and how its cells are read.
import time
import zone
import ./page { Page }

// Milliseconds since 1970 began in UTC, up to the end of the year 9999.
pub type Millis = Int where 0 <= it <= time.max_millis

pub data Entry {
  at: Millis,
  page: Page,
  // This is none if the crawler followed no link, as with a seed or a revisit.
  referrer: Page?,
  // This is none if the fetch brought no content, as with an error or a redirect.
  fingerprint: Text?,
  worker: Text,
}

// The cells of a line as they were written. Those that the log lacks are empty.
pub data Cells { time: Str, url: Str, referrer: Str, fingerprint: Str, worker: Str, status: Str }

pub table Flaw | message: Str {
  malformed    | "isn't a whole row"
  bad_time     | "has a time that can't be read"
  bad_url      | "has an address that isn't a whole http or https URL"
  bad_referrer | "has a referrer that isn't a whole http or https URL"
}

pub fn Entry.read(cells: Cells) -> Entry {
  // A fetch that failed has no fingerprint, so it can't be a new page or a new address.
  claim if succeeds and says_it_failed(cells.status) { result.fingerprint is none }

  at = read_time(cells.time.trim()) else fail Flaw.bad_time
  page = Page.read(cells.url) else fail Flaw.bad_url
  var referrer: Page? = none
  if filled(cells.referrer) is some(written) {
    referrer = Page.read(written) else fail Flaw.bad_referrer
  }

  // An error page has a fingerprint too, but it's no find.
  fingerprint = if has_failed(cells.status) { none } else { filled(cells.fingerprint) }
  Entry { at, page, referrer, fingerprint, worker: filled(cells.worker) else "" }
}

// The rule with its own words, so that a slip in the list below can't change it too.
spec fn says_it_failed(status: Str) -> Bool {
  if opening_number(status) is some(code) { return not 200.0 <= code < 300.0 }
  text = status.lower_ascii()
  text.contains("error")
    or text.contains("fail")
    or text.contains("refused")
    or text.contains("timeout")
    or text.contains("timedout")
    or text.contains("timed out")
    or (closing_number(status) is some(code) and not 200 <= code < 300)
}

const failure_words: List<Text> = ["error", "fail", "refused", "timeout", "timedout", "timed out"]

// A word for failure outranks a number that comes after it, as in "timeout after 200".
fn has_failed(status: Str) -> Bool {
  if opening_number(status) is some(code) { return not 200.0 <= code < 300.0 }
  text = status.lower_ascii()
  failure_words.any(word => text.contains(word))
    or (closing_number(status) is some(code) and not 200 <= code < 300)
}

const punctuation = ascii_set("()[]:,;")

// Reads the number in "503", "503.0", "503: Busy" or "HTTP/1.1 503 Service Unavailable".
fn opening_number(status: Str) -> F64? {
  word = try status.words().list().first_where(it => not it.lower_ascii().starts_with("http"))
  word.trim_chars(punctuation).to_float()
}

// Reads the three digits in "Not Found (404)" or "code=404".
fn closing_number(status: Str) -> Int? {
  word = try status.words().list().last()
  digits = (word.cut_last('=').1 else word).trim_chars(punctuation)
  if digits.size == 3 { digits.parse_digits(10) } else { none }
}

// The ways that logs write "nothing", in any case.
const blanks: List<Text> = [
  "",
  "-",
  "null",
  `\n`,
  "none",
  "nan",
  "na",
  "<na>",
  "n/a",
  "nil",
  "undefined",
]

fn filled(cell: Str) -> Text? {
  text = cell.trim()
  if blanks.any(blank => text.equals_no_case_ascii(blank)) { none } else { text }
}

// As seconds this would be in the year 5138, and as milliseconds it's in 1973.
const least_unix_millis = 1e11

// Anything larger is in some other unit, or is a date's digits run together.
const most_unix_millis = 1e13

// Reads ISO 8601, which is in UTC unless it has an offset, or Unix seconds or milliseconds.
fn read_time(text: Str) -> Millis? {
  if text.to_float() is some(number) {
    if number > most_unix_millis { return none }
    millis = if number < least_unix_millis { number * 1000.0 } else { number }
    return Millis.of(try millis.round().to_int())
  }

  parsed = try zone.parse_iso8601(text)
  clock = parsed.local_time()
  moment = parsed.moment() else clock.date.at(clock.time)
  Millis.of(moment.ms())
}
