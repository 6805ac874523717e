// Reads CSV or TSV, whose first line names its columns.
import csv
import ./entry { Entry, Flaw }
import ./field { Field, entry_from }
import ./reading { Reading, Refusal }

pub fn read(text: Str) -> Reading {
  separator = csv.guess_separator(text)
  var reading = Reading {}, header: Header? = none
  for index, line in text.lines() {
    if line.is_blank() { continue }
    cells = split_line(line, separator)
    if header is some(columns) {
      reading.add(index + 1, () => columns.entry(cells))
    } else {
      header = Header.read(cells)
    }
  }

  reading
}

// Returns no cells if the line's quotes don't pair up.
fn split_line(line: Str, separator: csv.Separator) -> List<Text> {
  strict = csv.repair(line, separator, csv.Leniency { quotes: :allow_bare })
  rows = csv.rows(strict, separator) catch _ { return [] }
  rows.first() else []
}

// Where in a row each field is that the log has, and how many cells a row has.
type Header { positions: Map<Field, Size>, width: Size }

fn Header.read(cells: [Text]) -> Header {
  names = cells.map(cell => cell.trim().lower_ascii())
  var positions = Map<Field, Size>()
  for field in Field.all {
    if field.names.words().list().filter_map(name => names.find("{name}")).first() is some(at) {
      positions[field] = at
    } else if field.is_needed {
      fail Refusal.no_column(field.name)
    }
  }

  Header { positions, width: cells.size }
}

fn Header.entry(self, row: [Text]) -> Entry {
  // A row of another width was torn, or split at a comma in a URL, so its cells have slipped.
  if row.size != @width { fail Flaw.malformed }
  entry_from(field => if @positions.get(field) is some(at) { row[at] } else { "" })
}
