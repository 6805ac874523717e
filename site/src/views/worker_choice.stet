// The choice of whose fetches to show.
import ../state/crew
import ../state/log

const everyone = "All workers"
const nameless = "No name"

// A worker that's really called by one of our own two labels is told from it by quotes.
pub fn name_of(worker: Size) -> Text {
  name = log.report.crawl.workers[worker]
  if name == everyone or name == nameless { return "“{name}”" }
  if name.is_empty() { nameless } else { name }
}

pub view WorkerChoice() {
  if crew.offered.size < 2 { return }

  <div class="worker-choice">
    <label>
      "Worker"
      <select value={crew.picked} on.change={crew.pick(value)}>
        <option value="">{everyone}</option>
        for worker in crew.offered { <option value="{worker}">{name_of(worker)}</option> }
      </select>
    </label>
    if crew.picked is not none {
      <small>"The curve, the dry hours, Families and Exclusions still cover the whole log."</small>
    }
  </div>
}
