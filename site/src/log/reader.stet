// Reads a log that has one fetch to a line, as CSV, TSV or JSON Lines.
import csv
import json
import ./entry { Cells, Entry, Flaw }

pub data Skipped { line: Int, flaw: Flaw }
pub data Reading { entries: List<Entry> = [], skipped: List<Skipped> = [] }
pub type Refusal = no_fetches | no_column(Text) | no_field(Text) | all_flawed(Skipped)

pub fn Refusal.message(self) -> Text {
  match self {
    :no_fetches => "It has no fetches in it."
    :no_column(name) => "Its first line doesn't name a “{name}” column."
    :no_field(name) => "No line has a “{name}” field."
    :all_flawed(first) => "No line could be read. Line {first.line} {first.flaw.message}."
  }
}

// The names that each column may go by, in lower case and with the likeliest first.
table Column  | names: Str                                   | is_needed: Bool {
  time        | "time timestamp ts fetched_at datetime date" | true
  url         | "url address uri"                            | true
  referrer    | "referrer referer via parent from"           | true
  fingerprint | "fingerprint content_hash hash digest checksum simhash" | true
  worker      | "worker worker_id thread"                    | false
  status      | "status status_code"                         | false
}

const hex_digits = "0123456789ABCDEF"

// A byte that isn't UTF-8 becomes its escape, such as "%E9", which is how a crawler would send it.
pub fn decode(bytes: [u8]) -> Text {
  claim if bytes.utf8() is some(text) { result == text }

  if bytes.utf8() is some(text) { return text }

  // In a browser, this is much quicker than a call of find_invalid_utf8 for each such byte.
  var decoded = List<u8>(), at = 0
  while at < bytes.size {
    if bytes.decode_char(at) is some((_, size)) {
      for byte in bytes[at..at + size] { decoded.push(byte) }
      at += size
    } else {
      decoded.push('%')
      decoded.push(hex_digits[bytes[at] / 16])
      decoded.push(hex_digits[bytes[at] % 16])
      at += 1
    }
  }

  decoded.into_text() else panic("only whole characters are left")
}

// A line that can't be read is skipped and reported, so one torn write doesn't lose a week.
pub fn read(text: Str) -> Reading {
  reading = read_any_format(text.strip_prefix("\u{feff}") else text)
  if reading.entries.is_empty() {
    first = reading.skipped.first() else fail Refusal.no_fetches
    fail Refusal.all_flawed(first)
  }

  reading
}

fn read_any_format(text: Str) -> Reading {
  if text.trim().starts_with("\{") { return read_json(text) }

  // What isn't a header may be a flawed line at the top of JSON Lines.
  read_csv(text) catch refusal {
    if not text.lines().any(is_json_object) { fail refusal }
    return read_json(text)
  }
}

fn is_json_object(line: Str) -> Bool {
  if not line.trim().starts_with("\{") { return false }
  _ = json.parse(line) catch _ { return false }
  true
}

fn read_csv(text: Str) -> Reading {
  separator = csv.guess_separator(text)
  var reading = Reading {}, header: Header? = none
  for index, line in text.lines() {
    if line.is_blank() { continue }
    cells = split_line(line, separator)
    if header is some(columns) {
      reading.add(index + 1, () => columns.entry(cells))
    } else {
      header = Header.read(cells)
    }
  }

  reading
}

// Returns no cells if the line's quotes don't pair up.
fn split_line(line: Str, separator: csv.Separator) -> List<Text> {
  strict = csv.repair(line, separator, csv.Leniency { quotes: :allow_bare })
  rows = csv.rows(strict, separator) catch _ { return [] }
  rows.first() else []
}

// Where each column is in a row, in the order of `Column.all`.
type Header { positions: List<Int?>, width: Int }

fn Header.read(cells: [Text]) -> Header {
  names = cells.map(cell => cell.trim().lower_ascii())
  var positions = List<Int?>()
  for column in Column.all {
    position = column.names.words().list().filter_map(name => names.find("{name}")).first()
    if position is none and column.is_needed { fail Refusal.no_column(column.name) }
    positions.push(position)
  }

  Header { positions, width: cells.size }
}

fn Header.entry(self, row: [Text]) -> Entry {
  // A row of another width was torn, or split at a comma in an address, so its cells have slipped.
  if row.size != @width { fail Flaw.malformed }
  entry_from(@positions.map(position => if position is some(at) { row[at] } else { "" }))
}

fn read_json(text: Str) -> Reading {
  // Any line may leave these out. If all do, the log has them under other names, or not at all.
  var unseen: List<Column> = [:referrer, :fingerprint]
  var reading = Reading {}, has_object = false
  for index, line in text.lines() {
    if line.is_blank() { continue }
    reading.add(index + 1, () => {
      document = json.parse(line) catch _ { fail Flaw.malformed }
      object = document.root()
      if object.value() is :object(_) { has_object = true }
      unseen.retain(column => json_field(object, column) is none)
      entry_from(Column.all.map(column => json_cell(object, column)))
    })
  }

  // If no line is a whole object, it isn't the names that are at fault.
  if has_object and unseen.first() is some(column) { fail Refusal.no_field(column.name) }
  reading
}

// The first of the column's names that the line has decides, even if it's null or empty.
fn json_field(object: json.Node, column: Column) -> json.Node? {
  for name in column.names.words() {
    if object.get(name) is some(field) { return field }
  }

  none
}

fn json_cell(object: json.Node, column: Column) -> Text {
  field = json_field(object, column) else return ""
  if field.value() is :text(written) | :number(written) { return written }

  // A list or an object isn't a blank. It serves as a fingerprint, and is a flaw in a referrer.
  nested = if field.value() is :list(_) | :object(_) { field.json() } else { "" }
  if nested is "[]" | "\{}" { "" } else { nested }
}

// `cells` is in the order of `Column.all`.
fn entry_from(cells: [Text]) -> Entry {
  [time, url, referrer, fingerprint, worker, status] = cells else panic("there are six columns")
  Entry.read(Cells { time, url, referrer, fingerprint, worker, status })
}

fn Reading.add(edit self, line: Int, read_entry: fn() -> Entry fails Flaw) {
  found = read_entry() catch flaw {
    @skipped.push(Skipped { line, flaw })
    return
  }

  @entries.push(found)
}
