// Whether a status says that its fetch failed.

// The rule with its own words, so that a slip in the list below can't change it too.
pub spec fn says_it_failed(status: Str) -> Bool {
  if opening_number(status) is some(code) { return not 200.0 <= code < 300.0 }
  text = status.lower_ascii()
  text.contains("error")
    or text.contains("fail")
    or text.contains("refused")
    or text.contains("timeout")
    or text.contains("timedout")
    or text.contains("timed out")
    or (closing_number(status) is some(code) and not 200 <= code < 300)
}

const failure_words: List<Text> = ["error", "fail", "refused", "timeout", "timedout", "timed out"]

// A word for failure outranks a number that comes after it, as in "timeout after 200".
pub fn has_failed(status: Str) -> Bool {
  if opening_number(status) is some(code) { return not 200.0 <= code < 300.0 }
  text = status.lower_ascii()
  failure_words.any(word => text.contains(word))
    or (closing_number(status) is some(code) and not 200 <= code < 300)
}

const punctuation = ascii_set("()[]:,;")

// Reads the number that a status begins with, as in "503" or "503: Busy". It's read as a float,
// since pandas writes "503.0" once any status in the column is missing.
fn opening_number(status: Str) -> F64? {
  word = try status.words().list().first_where(it => not is_protocol(it))
  word.trim_chars(punctuation).to_float()
}

// A server's status line has the protocol before the number, as in "HTTP/1.1 503", and logs shorten
// that in many ways. This also takes "httpx.ReadTimeout" for one, which README.md gives as a limit.
fn is_protocol(word: Str) -> Bool { word.lower_ascii().starts_with("http") }

// Reads the three digits in "Not Found (404)" or "code=404".
fn closing_number(status: Str) -> Int? {
  word = try status.words().list().last()
  digits = (word.cut_last('=').1 else word).trim_chars(punctuation)
  if digits.size == 3 { digits.parse_digits(10) } else { none }
}
