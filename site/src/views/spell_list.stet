// The dry spells in a table, with the longest first.
import fields
import extra/data_table
import ../rules/dry_hours { Spell }
import ../state/inspector
import ../state/log
import ../words
import ./parts { Highlighted }

data Row { start: Moment, spell: Spell }
Row is fields.Fields

pub view SpellList() {
  live spells = log.report.spells
  live columns = [
    data_table.column("start", "From", cell_class: "wrap"),
    data_table.column("spell.hours", "Hours"),
    data_table.column("spell.fetch_count", "Fetches"),
  ]
  live table = data_table.table(
    @spells.map(spell => Row { start: Moment.from_ms(spell.start), spell }),
    row => "{row.spell.start}",
    @columns,
    default_sort: "-spell.hours",
  )

  if @spells.is_empty() {
    <p class="lead">"Every hour in which the crawler ran found at least one new page."</p>
  } else {
    <p class="lead">
      "In {dry_hours.total_hours(@spells).with_noun("hour", "hours")} the crawler ran and found nothing new, "
      "at a cost of {words.fetches(@spells.sum(spell => Int(spell.fetch_count)))}."
    </p>
    <data_table.Table table={@table} label="Dry spells" cards={false}>
      view cell(row, field) {
        match field {
          "start" => <StartCell spell={row.spell}/>
          "spell.hours" => "{row.spell.hours.with_commas()}"
          else => "{row.spell.fetch_count.with_commas()}"
        }
      }
    </data_table.Table>
    <data_table.Footer table={@table}/>
  }
}

view StartCell(spell: Spell) {
  shape = log.report.families[spell.busiest_family].shape

  <button class="plain row-link" on.click={inspector.look_at(spell.start, spell.end())}>
    {words.moment(spell.start)}
  </button>
  <small class="under">
    <span>"{words.percent(spell.busiest_count, spell.fetch_count)} went to {shape.site}"</span>
    <Highlighted text={shape.path}/>
  </small>
}
