// The log's workers, and the one that's being looked at.
import ../rules/report { Outcome }
import ../rules/workers
import ./log
import ./pointing

// This is none for all workers.
pub var picked: Size? = none

pub live offered = workers.in_order(log.report.crawl)
pub live lanes = workers.lanes_of(log.report, @picked)

// How many of the shown fetches had each outcome, in the order of `Outcome.all`.
pub live counts =
  Outcome.all.map(outcome => workers.count(log.report.crawl, @picked, log.report.outcomes, outcome))

// The mark that was being read may no longer be drawn.
pub fn pick(worker: Size?) {
  claim never uses Storage

  pointing.reset()
  @picked = worker
}
