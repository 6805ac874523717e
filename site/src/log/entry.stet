// One line of a log, put together from its cells.
import ./blanks { filled }
import ./page { Page }
import ./statuses { has_failed, says_it_failed }
import ./times { Millis }

pub data Entry {
  at: Millis,
  page: Page,
  // This is none if the crawler followed no link, as with a seed or a revisit.
  referrer: Page?,
  // This is none if the fetch brought no content, as with an error or a redirect.
  fingerprint: Text?,
  worker: Text,
}

// The cells of a line as they were written. Those that the log lacks are empty.
pub data Cells { time: Str, url: Str, referrer: Str, fingerprint: Str, worker: Str, status: Str }

pub table Flaw | message: Str {
  malformed    | "isn't a whole row"
  bad_time     | "has a time that can't be read"
  bad_url      | "has an address that isn't a whole http or https URL"
  bad_referrer | "has a referrer that isn't a whole http or https URL"
}

pub fn Entry.read(cells: Cells) -> Entry {
  // A fetch that failed has no fingerprint, so it can't be a new page or a new address.
  claim if succeeds and says_it_failed(cells.status) { result.fingerprint is none }

  at = times.read(cells.time.trim()) else fail Flaw.bad_time
  page = Page.read(cells.url) else fail Flaw.bad_url
  var referrer: Page? = none
  if filled(cells.referrer) is some(written) {
    referrer = Page.read(written) else fail Flaw.bad_referrer
  }

  // An error page has a fingerprint too, but it's no find.
  fingerprint = if has_failed(cells.status) { none } else { filled(cells.fingerprint) }
  Entry { at, page, referrer, fingerprint, worker: filled(cells.worker) else "" }
}
