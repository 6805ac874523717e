// Every family in a table, with the traps first.
import fields
import extra/data_table { Query }
import ../rules/families { Family }
import ../rules/verdict { Verdict }
import ../state/inspector
import ../state/log
import ./parts { Highlighted, VerdictBadge }

data Row { number: Size, shape: Text, verdict: Verdict, fetches: Size, new_pages: Size }
Row is fields.Fields

fn rows_of(families: [Family]) -> List<Row> {
  unsorted = List.filled_by(families.size, number => {
    family = families[number]
    Row {
      number,
      shape: family.shape.text(),
      verdict: family.verdict,
      fetches: family.fetches.size,
      new_pages: family.new_pages,
    }
  })

  unsorted.sorted_by(row => (row.verdict != :trap, -Int(row.fetches)))
}

live rows = rows_of(log.report.families)

// The caller keeps `query`, so that a search is still there when a family is closed.
pub view FamilyList(edit query: Query) {
  live columns = [
    data_table.column("shape", "Shape of address", cell_class: "wrap", also_shows: ["verdict"]),
    data_table.column("fetches", "Fetches", searchable: false),
    data_table.column("new_pages", "New", searchable: false),
  ]
  live table =
    data_table.table(@rows, row => "{row.number}", @columns, @query, on.query: @query = value)

  <p class="lead">
    "Addresses are grouped by their shape. Pick a family to trace it, and to see what excluding it would cost."
  </p>
  <data_table.Search table={@table} label="Search the families"/>
  <data_table.Table table={@table} label="Families" cards={false}>
    view cell(row, field) {
      match field {
        "shape" => <ShapeCell row={row}/>
        "fetches" => "{row.fetches.with_commas()}"
        else => "{row.new_pages.with_commas()}"
      }
    }
  </data_table.Table>
  <data_table.Footer table={@table}/>
}

view ShapeCell(row: Row) {
  shape = log.report.families[row.number].shape

  <button
    id="family-{row.number}"
    class="plain row-link"
    aria-label={row.shape}
    on.click={inspector.open_family(row.number)}
  >
    <Highlighted text={shape.path}/>
  </button>
  <small class="under">
    <span>{shape.site}</span>
    if row.verdict != :small { <VerdictBadge verdict={row.verdict}/> }
  </small>
}
