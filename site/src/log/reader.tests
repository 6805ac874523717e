import json
import ./encoding
import ./entry { Entry, Flaw }
import ./page { Page }
import ./reading { Skipped }

fn summary(entry: Entry) -> Text {
  referrer = entry.referrer?.path else "seed"
  "{entry.at} {entry.page.path} {referrer} {entry.fingerprint else "nothing"} {entry.worker}"
}

const as_csv = """
  time,url,referrer,fingerprint,worker
  1,https://a.example/,,f1,w1
  2.5,"https://a.example/x,y",https://a.example/,,w2
  """

const as_tsv = "\u{feff}Thread\tHash\tBytes\tReferer\tURL\tTS\r\n"
  + "w1\tf1\t90\t-\thttps://a.example/\t1\r\n\r\n"
  + "w2\t-\t0\thttps://a.example/\thttps://a.example/x,y\t2.5\r\n"

const as_json = """
  \{"ts": 1, "url": "https://a.example/", "via": null, "digest": "f1", "worker": "w1"}
  \{"ts": 2.5, "url": "https://a.example/x,y", "via": "https://a.example/", "worker": "w2"}
  """

test "each format gives the same entries" {
  reading = read(each(as_csv, as_tsv, as_json))
  expect reading.entries.map(summary) == ["1000 / seed f1 w1", "2500 /x,y / nothing w2"]
  expect reading.skipped.is_empty()
}

test "flawed lines are skipped, and reported by their numbers" {
  reading = read("""
    time,url,referrer,fingerprint

    1,"https://a.example/torn
    soon,https://a.example/,,f1
    3,https://a.example/x,y,,f1
    4,a.example,,f1
    5,https://a.example/kept,,f1
    """)
  expect reading.entries.map(entry => entry.page.path) == ["/kept"]
  expect reading.skipped.map(it => (it.line, it.flaw))
    == [(3, Flaw.malformed), (4, Flaw.bad_time), (5, Flaw.malformed), (6, Flaw.bad_url)]
}

test "JSON Lines whose first line is torn still open" {
  reading = read(`null, "digest": "f0"}` + "\n{as_json}")
  expect reading.entries.map(summary) == ["1000 / seed f1 w1", "2500 /x,y / nothing w2"]
  expect reading.skipped == [Skipped { line: 1, flaw: :malformed }]
}

test "a log with nothing to show is refused, with the reason" {
  expect read(each("", "time,url,referrer,fingerprint\n")) fails Refusal.no_fetches
  expect read("time,url,fingerprint\n1,https://a.example/,f1") fails Refusal.no_column("referrer")
  expect read("\{\"time\": 1") fails Refusal.all_flawed(Skipped { line: 1, flaw: :malformed })
}

test "a field isn't there if it's nested, in another case or on a torn line" {
  text = each(
    `{"time": 1, "url": "https://a.example/", "hash": "f1", "link": {"referrer": null}}`,
    `{"time": 1, "url": "https://a.example/", "hash": "f1", "Referrer": null}`,
    `{"time": 1, "url": "https://a.example/", "hash": "f1"}` + "\n" + `{"referrer": null, "ti`,
    `{"when": 1, "link": "https://a.example/"}`,
  )
  expect read(text) fails Refusal.no_field("referrer")
}

// Read as blank, the first would make a false seed, and the second would hide a real page.
test "a referrer or a fingerprint that's an object or a list isn't taken for a blank" {
  reading = read("""
    \{"time": 1, "url": "https://a.example/1", "via": \{"url": "https://a.example/"}, "hash": "f"}
    \{"time": 2, "url": "https://a.example/2", "via": "https://a.example/", "hash": [159, 44]}
    \{"time": 3, "url": "https://a.example/3", "via": [], "hash": \{}}
    \{"time": 4, "url": "https://a.example/4", "via": null, "from": \{"ip": "::1"}, "hash": false}
    """)
  expect reading.skipped == [Skipped { line: 1, flaw: :bad_referrer }]
  expect reading.entries.map(summary)
    == ["2000 /2 / [159,44] ", "3000 /3 seed nothing ", "4000 /4 seed nothing "]
}

test "every line is either read or reported" (lines: List<Text>) {
  text = "{as_csv}\n{lines.join("\n")}"
  reading = read(text) catch _ { return }
  expect reading.entries.size + reading.skipped.size
    == text.lines().count(line => not line.is_blank()) - 1
}

test "wherever a flawed line is among JSON Lines, it costs only itself" (stray: Text, cut: u8) {
  good = as_json.lines().map(line => "{line}")
  torn = 1 + Int(cut) % (good[0].size - 1)
  flawed =
    each("{good[0][..torn]}", "{good[0][torn..]}", "Starting: {stray.words().list().join(" ")}")
  at = each(0..=good.size)
  reading = read((good[..at] + [flawed] + good[at..]).join("\n"))
  expect reading.entries == read(as_json).entries
  expect reading.skipped.map(it => it.line) == [at + 1]
}

type Value = null | empty | filled
data Field { name: u8, value: Value }

// Either field may be left out. A line whose time can't be read still has its fields.
data Line { referrer: Field?, fingerprint: Field?, has_time: Bool }
type Lines = List<Line> where it.size <= 3

const referrer_names = "referrer referer via parent from"
const fingerprint_names = "fingerprint content_hash hash digest checksum simhash"

// A line's names and values, where none is null.
fn Line.fields(self) -> Map<Text, Text?> {
  var fields = Map<Text, Text?>()
  fields["time"] = if @has_time { "1" } else { "soon" }
  fields["url"] = "https://a.example/"
  for (given, choices) in [
    (@referrer, "{referrer_names} source origin ref"),
    (@fingerprint, "{fingerprint_names} sha256 md5 etag"),
  ] {
    field = given else continue
    names = choices.words().list()
    fields[names[Int(field.name) % names.size]] = match field.value {
      :null => none
      :empty => ""
      :filled => "https://a.example/x"
    }
  }

  fields
}

test "in any format, a log opens just if it names a referrer and a fingerprint" (lines: Lines) {
  rows =
    (lines + [Line { referrer: none, fingerprint: none, has_time: true }]).map(it => it.fields())
  names = Set.of(rows.flat_map(row => row.keys())).keys()
  cells = [names] + rows.map(row => names.map(name => (row.get(name) else none) else ""))
  text = each(
    cells.map(row => row.join(",")).join("\n"),
    cells.map(row => row.join("\t")).join("\n"),
    rows.map(row => json.encode(row)).join("\n"),
  )

  missing = [("referrer", referrer_names), ("fingerprint", fingerprint_names)].first_where(
    ((_, known)) => not known.words().list().any(name => names.has("{name}"))
  )
  reading = read(text) catch refusal {
    expect missing is some((name, _)) and refusal.message().contains("“{name}”")
    return
  }

  expect missing is none
  expect reading.entries.size == lines.count(line => line.has_time) + 1
}

data Row { millis: u32, page: u8, from: u8?, fingerprint: u8?, worker: u8, has_failed: Bool }

// The proofs start from the entries, so this checks that those say what the lines did.
test "in any format and order of columns, each line is read as written" (
  first: Row,
  more: List<Row>,
  turn: u8,
) {
  rows = [first] + more
  cells = rows.map(
    row => [
      "{row.millis / 1000}.{Int(row.millis % 1000).zero_pad(3)}",
      "https://a.example/{row.page}",
      row.from.map(from => "https://b.example/{from}") else "",
      row.fingerprint.map(number => "f{number}") else "",
      "w{row.worker}",
      if row.has_failed { "404" } else { "200" },
    ].list()
  )
  names: List<Text> = ["time", "url", "referrer", "fingerprint", "worker", "status"]
  order = List.filled_by(6, at => (at + Int(turn)) % 6)
  turned = ([names] + cells).map(line => order.map(at => line[at]))
  reading = read(
    each(
      turned.map(line => line.join(",")).join("\n"),
      turned.map(line => line.join("\t")).join("\r\n"),
      cells.map(line => json.encode(Map.of(order, at => (names[at], line[at])))).join("\n"),
    )
  )

  expect reading.skipped.is_empty()
  expect reading.entries == rows.map(row => Entry {
    at: row.millis,
    page: numbered("a.example", row.page),
    referrer: row.from.map(from => numbered("b.example", from)),
    fingerprint: if row.has_failed { none } else { row.fingerprint.map(number => "f{number}") },
    worker: "w{row.worker}",
  })
}

fn numbered(site: Str, page: u8) -> Page {
  Page { url: "https://{site}/{page}", site, path: "/{page}" }
}

// These are lone bytes, characters that are cut short or too long, and a surrogate.
const strays: List<Text> = [
  "", "%E9", "%E8", "%80", "%FF", "%E4%EE%EC", "%E6%97", "%F0%9F%8C", "%C0%AF", "%ED%A0%80",
]

const characters: List<Text> = ["a", "9", "%", "é", "日", "🌿", "\u{fffd}"]

test "in any field and format, a byte that isn't UTF-8 is read as its escape" (
  parts: List<(u8, u8)>,
) {
  var raw = List<u8>(), escaped = ""
  for (first, second) in parts {
    (character, stray) =
      (characters[Int(first) % characters.size], strays[Int(second) % strays.size])
    raw += concat([character, stray.bytes.percent_decode_lenient()])
    escaped += character + stray
  }

  csv_log = "time,url,referrer,fingerprint,worker\n1,https://a/@,https://a/?q=@,f@,w@"
  log = each(
    csv_log,
    csv_log.replace(",", "\t"),
    `{"time":1,"url":"https://a/@","via":"https://a/?q=@","hash":"f@","worker":"w@"}`,
  )
  expect read(encoding.decode(log.bytes.replace("@", raw))) == read(log.replace("@", escaped))
}

// Each field's names in their order, and how a value that suits the field begins.
const field_names: List<(Text, Text)> = [
  ("time timestamp ts fetched_at datetime date", "1"),
  ("url address uri", "https://a.example/"),
  (referrer_names, "https://b.example/"),
  (fingerprint_names, "f"),
  ("worker worker_id thread", "w"),
  ("status status_code", "20"),
]

// Each value as JSON, beside the cell that a CSV would have for it.
const odd_values: List<(Text, Text)> = [
  ("null", ""),
  ("false", ""),
  (`""`, ""),
  ("[]", ""),
  ("[7]", "[7]"),
  ("404", "404"),
  (`"seed"`, "seed"),
]

// One field has any of its names with any values, and the others just have their first.
test "in JSON Lines as in a CSV, the first of a field's names decides, whatever its value" (
  choices: List<(u8, u8)>,
) {
  varied = each(0..6)
  var cells = Map<Text, (Text, Text)>(), deciding = Map<Text, Text>()
  for field, (spaced, start) in field_names {
    names = spaced.words().list()
    plain = (u8(0), u8(odd_values.size))
    given = if field == varied and not choices.is_empty() { choices } else { [plain] }
    for (name, value) in given {
      (at, kind) = (Int(name) % names.size, Int(value) % (odd_values.size + 2))
      cells[names[at]] = odd_values.get(kind) else ("\"{start}{at}\"", "{start}{at}")
    }

    first = names.first_where(name => cells.has(name)) else panic("it has a name")
    deciding[names[0]] = cells[first].1
  }

  expected = outcome_of("{deciding.keys().join(",")}\n{deciding.values().join(",")}")
  members = cells.map((name, cell) => "\"{name}\":{cell.0}")
  expect outcome_of("\{{members.join(",")}}") == expected
  expect outcome_of("{cells.keys().join(",")}\n{cells.values().map(it => it.1).join(",")}")
    == expected
}

// What a log of one line is read as, or what's wrong with that line.
fn outcome_of(text: Str) -> Text {
  reading = read(text) catch refusal {
    :all_flawed(first) = refusal else panic("every field is named")
    return first.flaw.name
  }

  summary(reading.entries[0])
}
