fn summary(entry: Entry) -> Text {
  referrer = entry.referrer?.path else "seed"
  "{entry.at} {entry.address.path} {referrer} {entry.fingerprint else "nothing"} {entry.worker}"
}

const as_csv = """
  time,url,referrer,fingerprint,worker
  1,https://a.example/,,f1,w1
  2.5,"https://a.example/x,y",https://a.example/,,w2
  """

const as_tsv = "\u{feff}Thread\tHash\tBytes\tReferer\tURL\tTS\r\n"
  + "w1\tf1\t90\t-\thttps://a.example/\t1\r\n\r\n"
  + "w2\t-\t0\thttps://a.example/\thttps://a.example/x,y\t2.5\r\n"

const as_json = """
  \{"ts": 1, "url": "https://a.example/", "via": null, "digest": "f1", "worker": "w1"}
  \{"ts": 2.5, "url": "https://a.example/x,y", "via": "https://a.example/", "worker": "w2"}
  """

test "each format gives the same entries" {
  reading = read(each(as_csv, as_tsv, as_json))
  expect reading.entries.map(summary) == ["1000 / seed f1 w1", "2500 /x,y / nothing w2"]
  expect reading.skipped.is_empty()
}

test "flawed lines are skipped, and reported by their numbers" {
  reading = read("""
    time,url,referrer,fingerprint

    1,"https://a.example/torn
    soon,https://a.example/,,f1
    3,https://a.example/x,y,,f1
    4,a.example,,f1
    5,https://a.example/kept,,f1
    """)
  expect reading.entries.map(entry => entry.address.path) == ["/kept"]
  expect reading.skipped.map(it => (it.line, it.flaw))
    == [(3, Flaw.malformed), (4, Flaw.bad_time), (5, Flaw.malformed), (6, Flaw.bad_url)]
}

test "a log with nothing to show is refused, with the reason" {
  expect read(each("", "time,url,referrer,fingerprint\n")) fails Refusal.no_fetches
  expect read("time,url,fingerprint\n1,https://a.example/,f1") fails Refusal.no_column("referrer")
  expect read("\{\"time\": 1") fails Refusal.all_flawed(Skipped { line: 1, flaw: :malformed })
}

test "every line is either read or reported" (lines: List<Text>) {
  text = "{as_csv}\n{lines.join("\n")}"
  reading = read(text) catch _ { return }
  expect reading.entries.size + reading.skipped.size
    == text.lines().count(line => not line.is_blank()) - 1
}
