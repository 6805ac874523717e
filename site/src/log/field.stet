// The fields of a log's line, and the names that they go by in a header or in JSON.
import ./entry { Cells, Entry }

// The names are in lower case, and the first that's there decides. If a header lacks several needed
// fields, the refusal names the highest in this table.
pub table Field | names: Str                                   | is_needed: Bool {
  time          | "time timestamp ts fetched_at datetime date" | true
  url           | "url address uri"                            | true
  referrer      | "referrer referer via parent from"           | true
  fingerprint   | "fingerprint content_hash hash digest checksum simhash" | true
  worker        | "worker worker_id thread"                    | false
  status        | "status status_code"                         | false
}

// Reads a line, given what it has for each field.
pub fn entry_from(cell_of: pure fn(Field) -> Text) -> Entry {
  Entry.read(Cells {
    time: cell_of(:time),
    url: cell_of(:url),
    referrer: cell_of(:referrer),
    fingerprint: cell_of(:fingerprint),
    worker: cell_of(:worker),
    status: cell_of(:status),
  })
}
