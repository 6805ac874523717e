// What the chart lights up: what a preview would remove, or else what the exclusions keep.
import ../chart/spotlight { Spotlight }
import ./exclusions
import ./trial

pub live shown = if trial.preview is some(it) {
  Spotlight.lost(it.loss.fates)
} else if exclusions.chosen.list.is_empty() {
  Spotlight.everything
} else {
  Spotlight.kept(exclusions.total.fates)
}
