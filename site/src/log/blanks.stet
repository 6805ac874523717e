// The ways that logs write "nothing".

// A log may have these in any case.
const spellings: List<Text> = [
  "",
  "-",
  "null",
  `\n`,
  "none",
  "nan",
  "na",
  "<na>",
  "n/a",
  "nil",
  "undefined",
]

// The cell's text, or none if it's a blank.
pub fn filled(cell: Str) -> Text? {
  text = cell.trim()
  if spellings.any(blank => text.equals_no_case_ascii(blank)) { none } else { text }
}
