const plain = Cells {
  time: "2027-01-04T09:30:00.250Z",
  url: "https://moss.example/ferns",
  referrer: "https://moss.example/",
  fingerprint: "ab12",
  worker: "w1",
  status: "",
}

test "the usual ways to write a time agree" {
  written = each(
    "2027-01-04T09:30:00.250Z",
    "2027-01-04T10:30:00.25+01:00",
    "2027-01-04 09:30:00,250",
    "1799055000.25",
    "1799055000250",
  )
  expect Entry.read(Cells { ..plain, time: written }).at == 1_799_055_000_250
}

test "a time that makes no sense is refused" {
  written = each("", "Monday", "-5", "1e300", "20270104093000", "NaN", "2027-02-30T00:00:00Z")
  expect Entry.read(Cells { ..plain, time: written }) fails Flaw.bad_time
}

test "a blank referrer is none, but a garbled one is refused" {
  expect Entry.read(Cells { ..plain, referrer: each("", " - ", "None", "null", "NULL") }).referrer
    is none
  expect Entry.read(Cells { ..plain, referrer: "/ferns" }) fails Flaw.bad_referrer
}

test "an error or a redirect brings no content" {
  expect Entry.read(Cells { ..plain, status: each("", "200", "299", "ok") }).fingerprint == "ab12"
  expect Entry.read(Cells {
    ..plain,
    status: each("0", "199", "300", "301", "404", "503"),
  }).fingerprint is none
}

fn has_content(status: Str) -> Bool {
  Entry.read(Cells { ..plain, status }).fingerprint is not none
}

test "however a status is written, there's content just if it's from 200 to 299" {
  for code in 0..1000 {
    for start in ["", " ", "HTTP ", "HTTP/1.1 ", "http/2 "] {
      for end in ["", ".0", " OK", " Not Found", " after 2 tries", " no error", ": no error"] {
        expect has_content("{start}{code}{end}") == (code / 100 == 2)
      }
    }
  }
}

test "a status's number may come last" {
  for code in 100..600 {
    for status in ["status {code}", "code={code}", "Gone Away ({code})", "[{code}]"] {
      expect has_content(status) == (code / 100 == 2)
    }
  }
}

// The bits of `capitals` say which of the word's letters are in upper case.
test "a word for failure means no content, in any case and whatever is around it" (capitals: u16) {
  for word in ["error", "fail", "refused", "timeout", "timedout", "timed out"] {
    written = List
      .filled_by(word.size, at => {
        letter = word[at..at + 1]
        if (capitals >> at) & 1 == 1 { letter.upper_ascii() } else { "{letter}" }
      })
      .join("")

    for start in ["", "E", "HTTP", "http_", "Connection ", "[Errno 111] ", "203.0.113.5: "] {
      for end in ["", "ed", "_x", ": no route", " after 200 ms", " (limit=200)"] {
        expect not has_content("{start}{written}{end}")
      }
    }
  }
}

test "any other status with no number is ignored" {
  expect has_content(each("ok", "fetched", "HTTP", "2xx", "NaN", "err", "time", "out", "time out"))
  expect has_content(each("ok after 2 tries", "fetched in 350 ms", "ok, try 2", "ok 0.5"))
}

// These are what JSON, SQL, Python, pandas, R, Ruby, JavaScript and spreadsheets write.
test "a word for nothing is a blank in any cell, and in any case" {
  word = each("-", "null", `\N`, "None", "NaN", "<NA>", "NA", "nil", "undefined", "N/A")
  cell = each("{word}", word.lower_ascii(), word.upper_ascii())
  entry = Entry.read(Cells { ..plain, referrer: cell, fingerprint: cell, worker: cell })
  expect entry.referrer is none and entry.fingerprint is none and entry.worker == ""
}

test "no hash is taken for a blank" (hash: u32, shift: u8) {
  number = hash >> (shift % 32)
  written = each("{number}", "-{number}", Int(number).hex(1), Int(number).hex(1).upper_ascii())
  expect Entry.read(Cells { ..plain, fingerprint: written }).fingerprint == written
}
