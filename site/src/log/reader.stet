// Reads a log that has one fetch to a line, as CSV, TSV or JSON Lines.
import ./csv_lines
import ./json_lines
import ./reading { Reading, Refusal }

// A line that can't be read is skipped and reported, so one torn write doesn't lose a week.
pub fn read(text: Str) -> Reading {
  reading = read_any_format(text.strip_prefix("\u{feff}") else text)
  if reading.entries.is_empty() {
    first = reading.skipped.first() else fail Refusal.no_fetches
    fail Refusal.all_flawed(first)
  }

  reading
}

fn read_any_format(text: Str) -> Reading {
  if text.trim().starts_with("\{") { return json_lines.read(text) }

  // What isn't a header may be a flawed line at the top of JSON Lines.
  csv_lines.read(text) catch refusal {
    if not text.lines().any(json_lines.is_object) { fail refusal }
    return json_lines.read(text)
  }
}
