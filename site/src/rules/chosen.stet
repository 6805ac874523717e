// The list of the exclusions that have been chosen.
import ./exclusion { Cap, Exclusion }
import ./pattern { Pattern }

// They're in the order that their patterns were first chosen.
pub type Chosen { pub readonly list: List<Exclusion> }
  claim has_each_pattern_once(@list)

// Were a pattern there twice, the smaller cap would block what the larger was meant to keep.
pub spec fn has_each_pattern_once(exclusions: [Exclusion]) -> Bool {
  every later in 0..exclusions.size {
    every earlier in 0..later {
      not exclusions[earlier].pattern.means_the_same(exclusions[later].pattern)
    }
  }
}

pub fn Chosen.new() -> Chosen { Chosen { list: [] } }

// A pattern that's given again takes the later cap, and keeps its earlier position.
pub fn Chosen.of(given: [Exclusion]) -> Chosen {
  claim every it in given {
    any kept in result.list { kept.pattern == it.pattern }
  }

  claim every kept in result.list { given.last_where(it => it.pattern == kept.pattern) == kept }

  // The order comes from the map, which keeps each key where it was first put in.
  var caps = Map<Pattern, Cap>()
  for it in given { caps[it.pattern] = it.cap }
  Chosen { list: caps.map((pattern, cap) => Exclusion { pattern, cap }) }
}

// It goes last, unless its pattern is already chosen. Then it replaces that one where it stands.
pub fn Chosen.add(edit self, added: Exclusion) {
  claim @list.has(added)
  claim every at, it in old @list {
    @list.get(at) == if it.pattern == added.pattern { added } else { it }
  }

  claim every it in @list { it == added or (old @list).has(it) }

  if @list.find_where(it => it.pattern == added.pattern) is some(at) {
    @list[at] = added
  } else {
    @list.push(added)
  }
}

pub fn Chosen.remove(edit self, removed: Pattern) { @list.retain(it => it.pattern != removed) }

// Returns none if the pattern isn't chosen.
pub fn Chosen.cap_of(self, wanted: Pattern?) -> Cap? {
  @list.first_where(it => it.pattern == wanted)?.cap
}
