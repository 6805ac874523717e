// The exclusions that have been chosen, and what they lose together.
import ../rules/chosen { Chosen }
import ../rules/exclusion { Exclusion }
import ../rules/loss
import ../rules/pattern { Pattern }
import ../rules/trap_caps { Capping }
import ./log
import ./saved

// The sample has exclusions of its own, which aren't saved.
var for_sample = Chosen()

pub live chosen = if log.file_name is none { @for_sample } else { saved.exclusions }

pub live total = loss.total(log.report, @chosen.list)

pub fn add(added: Exclusion) { change(it => it.add(added)) }

pub fn remove(removed: Pattern) { change(it => it.remove(removed)) }

pub fn cap_every_trap() -> Capping {
  report = copy log.report
  change(it => {
    capping = trap_caps.cap_every_trap(report, it.list)
    for exclusion in capping.added { it.add(exclusion) }
    capping
  })
}

fn change<R: Owned>(make_change: pure fn(edit Chosen) -> R) -> R {
  if log.file_name is none { make_change(edit @for_sample) } else { saved.change(make_change) }
}
