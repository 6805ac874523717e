// What's been typed in the two forms that try out an exclusion.
import ../rules/pattern { Pattern }
import ./exclusions
import ./inspector

pub data Draft { pattern: Text = "", cap: Text = "" }

pub var under_family = Draft {}
pub var under_list = Draft {}

pub live in_sight = match inspector.tab {
  :families if inspector.family_number is not none => @under_family
  :exclusions => @under_list
  else => Draft {}
}

pub fn set_under_family(draft: Draft) { @under_family = draft }

pub fn set_under_list(draft: Draft) { @under_list = draft }

// Fills in this pattern, with the cap that's been chosen for it, or else a blank.
pub fn start_under_family(pattern: Str) {
  cap = exclusions.chosen.cap_of(Pattern.read(pattern)) else 0
  @under_family = Draft { pattern, cap: if cap == 0 { "" } else { "{cap}" } }
}
