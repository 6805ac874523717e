// The gap that counts as polite, and the fetches that broke it.
import ../rules/politeness
import ../rules/workers
import ./crew
import ./log

// Gaps are in milliseconds.
pub const gap_choices: List<Int> = [250, 500, 1000, 2000, 5000, 10_000, 30_000, 60_000]

pub var least_gap = 1000

pub fn set_least_gap(millis: Int) { @least_gap = millis }

// Gaps are measured across all workers, whichever is picked.
pub live is_hasty = politeness.hasty_fetches(log.report.crawl, @least_gap)
live all_bursts = politeness.bursts_of(log.report.crawl, @least_gap)

pub live hasty_count = workers.count(log.report.crawl, crew.picked, @is_hasty, true)
pub live bursts = @all_bursts.filter(burst => burst.involves(crew.picked))
