// The exclusion that's being tried out, which is read from the draft that's in sight.
import ../rules/exclusion { Exclusion, read_cap }
import ../rules/loss
import ../rules/pattern { Pattern }
import ./drafts { Draft }
import ./exclusions
import ./inspector
import ./log

// Each of these is none if what's been typed for it can't be read.
pub live pattern = Pattern.read(drafts.in_sight.pattern)
pub live cap = read_cap(drafts.in_sight.cap)

live candidate: Exclusion? = match (@pattern, @cap) {
  (some(pattern), some(cap)) => Exclusion { pattern, cap }
  else => none
}

// If the pattern is already chosen, adding it replaces that, so the preview leaves it out.
pub live chosen_cap = exclusions.chosen.cap_of(@pattern)
pub live others = exclusions.chosen.list.filter(it => it.pattern != @pattern)
pub live preview = @candidate.map(it => loss.preview(log.report, @others, it))

pub fn add() {
  added = @candidate else return
  exclusions.add(added)
  if inspector.tab == :exclusions { drafts.set_under_list(Draft {}) }
}
