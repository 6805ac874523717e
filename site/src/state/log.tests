// Opening a log, from the bytes of its file to the figures on the page.
import test_tabs { becomes_true, css, open_tab }
import ../helpers/browser {
  Legend, cost, drop_bytes, drop_text, headline, legend, open_log, show_tab, try_exclusion,
}
import ../helpers/logs { csv_of, folder_log, small_headline, small_log }

with test_tabs

test "a file that isn't a log is refused, and the open log stays" {
  tab = open_log(small_log())
  drop_text(tab, "notes.txt", "buy milk")
  expect tab.texts(css(".alert span"))
    == ["notes.txt wasn't opened. Its first line doesn't name a “time” column."]
  expect tab.is_visible("week.csv") and headline(tab) == small_headline
  tab.click("Dismiss")
  expect tab.count(css(".alert")) == 0
}

test "a compressed file is refused, and a stray byte costs nothing" {
  tab = open_tab("/")
  tab.add_file("week.csv.gz", "application/gzip", [0x1f, 0x8b, 8, 0])
  tab.drop_files(css(".app"), ["week.csv.gz"])
  expect becomes_true(
    5s,
    () => tab.is_visible("week.csv.gz wasn't opened. It's compressed, so unzip it first."),
  )
  tab.add_file("latin.csv", "text/csv", concat([
    csv_of([]),
    "1,https://a/caf",
    [u8(0xe9)],
    ",,f,w1",
  ]))
  tab.drop_files(css(".app"), ["latin.csv"])
  expect becomes_true(5s, () => tab.texts(css(".lane small")) == ["1 new of 1"])
  expect tab.count(css(".alert")) == 0
}

test "the sample can be downloaded, and opens to the same figures" {
  set_time_limit(2m)
  tab = open_tab("/")
  before = legend(tab)
  tab.click("How it works")
  tab.click("Download the sample log")
  tab.click("Close")
  drop_text(tab, "sample-week.csv", tab.downloads()[0].text())
  expect tab.is_visible("sample-week.csv") and legend(tab) == before
}

// A home page, a calendar's day and a concert as JSON Lines, under these names for two fields. Only
// the last two lines have a referrer.
fn concert_json(referrer: Str, fingerprint: Str) -> Text {
  """
    \{"time": 1791158400, "url": "https://a.example/", "{fingerprint}": "home"}
    \{"time": 1791158410, "url": "https://a.example/cal/1", "{referrer}": "https://a.example/", "{fingerprint}": "empty"}
    \{"time": 1791158420, "url": "https://a.example/concert", "{referrer}": "https://a.example/cal/1", "{fingerprint}": "concert"}
    """
}

test "JSON Lines that never name a referrer or a fingerprint are refused, and the open log stays" {
  (referrer, fingerprint, missing) = each(
    ("referrer", "sha256", "fingerprint"),
    ("source", "fingerprint", "referrer"),
    ("source", "sha256", "referrer"),
  )
  tab = open_log(small_log())
  drop_text(tab, "other.jsonl", concert_json(referrer, fingerprint))
  expect tab.texts(css(".alert span"))
    == ["other.jsonl wasn't opened. No line has a “{missing}” field."]
  expect tab.is_visible("week.csv") and headline(tab) == small_headline
}

test "a field may be null, or left out of some lines" {
  tab = open_tab("/")
  drop_text(tab, "concert.jsonl", concert_json("referrer", "fingerprint"))
  expect legend(tab).new_pages == 3
  tab.click(`a.example/cal/{n}`)
  expect cost(tab, ".preview") == "2 fetches (67%), 2 pages (1 matched, 1 stranded), 2 real"
  drop_text(
    tab,
    "home.jsonl",
    `{"time": 1791158400, "url": "https://a.example/", "referrer": null, "fingerprint": "home"}`,
  )
  expect tab.is_visible("home.jsonl") and legend(tab).new_pages == 1
}

// A blog's 40 posts, and then 60 more that have this status and an empty body's fingerprint.
fn outage_csv(status: Str) -> Text {
  lines = List.filled_by(100, n => {
    referrer = if n == 0 { "" } else { "https://blog.example/post/{n}" }
    answer = if n < 40 { "post{n},200" } else { "d41d,{status}" }
    "{1_791_190_800 + 10 * n},https://blog.example/post/{n + 1},{referrer},{answer}\n"
  })

  "time,url,referrer,fingerprint,status\n{lines.join("")}"
}

test "an outage whose status is a word for failure is no trap" {
  tab = open_tab("/")
  for status in ["timeout", "ConnectionError", "FETCH_FAILED", "ETIMEDOUT"] {
    drop_text(tab, "{status}.csv", outage_csv(status))
    expect tab.is_visible("{status}.csv")
    expect headline(tab) == "100 fetches in 16 min found 40 new pages. No traps were found."
    expect legend(tab) == Legend { new_pages: 40, no_content: 60 }
  }
}

test "empty pages whose status doesn't say that they failed are a trap" {
  tab = open_tab("/")
  for status in ["ok", "fetched", "200 no error"] {
    drop_text(tab, "{status}.csv", outage_csv(status))
    expect tab.is_visible("{status}.csv")
    expect headline(tab)
      == "100 fetches in 16 min found 41 new pages. 1 trap wasted 59% of the fetches."
  }
}

test "a null in JSON Lines isn't filled in from another field" {
  tab = open_tab("/")
  drop_text(
    tab,
    "nulls.jsonl",
    """
      \{"time":1791190800,"url":"https://a.example/","referrer":null,"via":"seed","fingerprint":"f","hash":"1a"}
      \{"time":1791190805,"url":"https://a.example/gone","referrer":"https://a.example/","via":"link","fingerprint":null,"hash":"2b"}
      \{"time":1791190810,"url":"https://a.example/lost","referrer":"https://a.example/","via":"link","fingerprint":null,"hash":"3c"}
      \{"time":1791190815,"url":"https://a.example/now","via":"https://a.example/","hash":"4d"}
      """,
  )
  expect legend(tab) == Legend { new_pages: 2, no_content: 2 }
  expect tab.texts(css(".lane small")) == ["2 new of 4"] and tab.count(css(".skipped")) == 0
}

// "/дом" and "/кот" in Windows-1251, with these fingerprints.
fn cyrillic_log(house: [u8], cat: [u8]) -> List<u8> {
  concat([
    "time,url,referrer,fingerprint\n1791190800,https://a.example/,,f\n",
    "1791190805,https://a.example/",
    [u8(0xe4), 0xee, 0xec],
    ",https://a.example/,",
    house,
    "\n1791190810,https://a.example/tags,https://a.example/,f\n1791190815,https://a.example/",
    [u8(0xea), 0xee, 0xf2],
    ",https://a.example/tags,",
    cat,
  ])
}

test "two addresses in Windows-1251 are two pages, so the loss of one is shown" {
  tab = open_tab("/")
  drop_bytes(tab, "week.csv", cyrillic_log("g1", "g2"))
  show_tab(tab, "Exclusions")
  try_exclusion(tab, "a.example/tags", "")
  expect cost(tab, ".preview") == "2 fetches (50%), 2 pages (1 matched, 1 stranded), 1 real"
  expect tab.texts(css(".preview .address")) == ["/%EA%EE%F2"]
  expect tab.texts(css(".safe-cap b")) == ["The safe cap is 1,"]
  expect tab.count(css(".skipped")) == 0
}

test "fingerprints that differ in a byte that isn't UTF-8 are different pages" {
  tab = open_tab("/")
  drop_bytes(tab, "week.csv", cyrillic_log([0xe9], [0xe8]))
  expect legend(tab).new_pages == 3
}

test "a trap in Latin-1 is excluded by its byte's escape" {
  tab = open_tab("/")
  drop_bytes(tab, "week.csv", csv_of(folder_log("journée", 0)).bytes.replace("é", [0xe9]))
  tab.click(`a.example/journ%E9e/{n}`)
  expect tab.texts(css(".family .verdict")) == ["Trap"]
  expect cost(tab, ".preview") == "60 fetches (98%), 60 pages (60 matched, 0 stranded), 0 real"
  tab.click("Add this exclusion")
  show_tab(tab, "Exclusions")
  tab.click("Download for your crawler")
  expect tab.downloads()[0].text().ends_with(`/journ%[Ee]9e/[0-9]+(#.*)?$` + "\n")
}
