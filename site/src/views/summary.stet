// The log in a sentence and a bar.
import ../rules/dry_hours
import ../rules/report { Outcome }
import ../state/log
import ../state/manners
import ../words

pub view Summary() {
  live total = log.report.crawl.fetches.size
  live counts = Outcome.all.map(outcome => log.report.count(outcome))
  live trap_count = log.report.traps().size

  <section class="summary" aria-label="Summary">
    <p class="headline">
      "{words.fetches(@total)} in {words.length(log.report.end() - log.report.start())} found "
      <strong class="found">{words.new_pages(@counts[Int(Outcome.found)])}</strong>
      ". "
      if @trap_count == 0 {
        "No traps were found."
      } else {
        <strong class="trapped">{@trap_count.with_noun("trap", "traps")}</strong>
        " wasted {words.percent(@counts[Int(Outcome.trapped)], @total)} of the fetches."
      }
    </p>
    <div class="shares" aria-hidden="true">
      for outcome in Outcome.all {
        if @counts[Int(outcome)] > 0 {
          <span class="paint {outcome.name}" style.flex-grow={@counts[Int(outcome)]}></span>
        }
      }
    </div>
    <ul class="legend">
      for outcome in Outcome.all {
        <li>
          <span class="swatch paint {outcome.name}"></span>
          "{outcome.label} "
          <b>{@counts[Int(outcome)].with_commas()}</b>
        </li>
      }
      <li>
        <span class="swatch round paint hasty"></span>
        "Too soon "
        <b>{manners.hasty_count.with_commas()}</b>
      </li>
      <li>
        <span class="swatch dry"></span>
        "Dry hours "
        <b>{dry_hours.total_hours(log.report.spells).with_commas()}</b>
      </li>
    </ul>
  </section>
}
