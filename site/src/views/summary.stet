// The log, or one worker's part of it, in a sentence and a bar.
import ../rules/dry_hours
import ../rules/report { Outcome }
import ../state/crew
import ../state/log
import ../state/manners
import ../words
import ./worker_choice { WorkerChoice }

pub view Summary() {
  <section class="summary" aria-label="Summary">
    <WorkerChoice/>
    <Headline/>
    <div class="shares" aria-hidden="true">
      for outcome in Outcome.all {
        if crew.counts[Int(outcome)] > 0 {
          <span class="paint {outcome.name}" style.flex-grow={crew.counts[Int(outcome)]}></span>
        }
      }
    </div>
    <ul class="legend">
      for outcome in Outcome.all {
        <li>
          <span class="swatch paint {outcome.name}"></span>
          "{outcome.label} "
          <b>{crew.counts[Int(outcome)].with_commas()}</b>
        </li>
      }
      <li>
        <span class="swatch round paint hasty"></span>
        "Too soon "
        <b>{manners.hasty_count.with_commas()}</b>
      </li>
      <li>
        <span class="swatch dry"></span>
        "Dry hours "
        <b>{dry_hours.total_hours(log.report.spells).with_commas()}</b>
      </li>
    </ul>
  </section>
}

view Headline() {
  live total = crew.counts.sum()
  live new_pages = words.new_pages(crew.counts[Int(Outcome.found)])
  live wasted = words.percent(crew.counts[Int(Outcome.trapped)], @total)
  live trap_count = log.report.traps().size

  <p class="headline">
    if crew.picked is some(worker) {
      "{worker_choice.name_of(worker)}: {words.fetches(@total)} found "
      <strong class="found">{@new_pages}</strong>
      ". Traps wasted "
      <strong class="trapped">{@wasted}</strong>
      " of its fetches."
    } else {
      "{words.fetches(@total)} in {words.length(log.report.end() - log.report.start())} found "
      <strong class="found">{@new_pages}</strong>
      ". "
      if @trap_count == 0 {
        "No traps were found."
      } else {
        <strong class="trapped">{@trap_count.with_noun("trap", "traps")}</strong>
        " wasted {@wasted} of the fetches."
      }
    }
  </p>
}
