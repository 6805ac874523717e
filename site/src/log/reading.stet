// What comes of reading a log: its entries and its skipped lines, or else a refusal.
import ./entry { Entry, Flaw }

pub data Skipped { line: Int, flaw: Flaw }
pub data Reading { entries: List<Entry> = [], skipped: List<Skipped> = [] }

pub fn Reading.add(edit self, line: Int, read_entry: fn() -> Entry fails Flaw) {
  found = read_entry() catch flaw {
    @skipped.push(Skipped { line, flaw })
    return
  }

  @entries.push(found)
}

pub type Refusal = no_fetches | no_column(Text) | no_field(Text) | all_flawed(Skipped)

pub fn Refusal.message(self) -> Text {
  match self {
    :no_fetches => "It has no fetches in it."
    :no_column(name) => "Its first line doesn't name a “{name}” column."
    :no_field(name) => "No line has a “{name}” field."
    :all_flawed(first) => "No line could be read. Line {first.line} {first.flaw.message}."
  }
}
