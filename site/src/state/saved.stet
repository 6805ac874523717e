// The exclusions that are kept in the browser, to try on next week's log.
import json { Json }
import storage
import ../rules/chosen { Chosen }
import ../rules/exclusion { Cap, Exclusion }
import ../rules/pattern { Pattern }

// Caps came later, so they're beside the patterns. A pattern that has none is excluded outright.
data SavedList { patterns: List<Text> = [], caps: Map<Text, Cap> = Map() }
SavedList is Json

fn SavedList.of(chosen: Chosen) -> SavedList {
  SavedList {
    patterns: chosen.list.map(it => it.pattern.text()),
    caps: Map.of(chosen.list.filter(it => it.cap > 0), it => (it.pattern.text(), it.cap)),
  }
}

// What was saved may have a pattern in several spellings, or a line that isn't a pattern.
fn SavedList.read(self) -> Chosen {
  Chosen.of(@patterns.filter_map(text => Exclusion {
    pattern: try Pattern.read(text),
    cap: @caps.get(text) else 0,
  }))
}

live slot = storage.slot("exclusions", SavedList {})

pub live exclusions = @slot.value.read()

// This works from the newest list, which another tab may have just changed.
pub fn change<R: Owned>(make_change: pure fn(edit Chosen) -> R) -> R {
  @slot.change(it => {
    var chosen = it.read()
    answer = make_change(edit chosen)
    it = SavedList.of(chosen)
    answer
  })
}
