// What the panel beside the chart is showing.
import ../chart/span { Span }
import ./drafts
import ./log
import ./viewport

pub table Tab | label: Str {
  families    | "Families"
  bursts      | "Bursts"
  dry_hours   | "Dry hours"
  exclusions  | "Exclusions"
}

pub var tab = Tab.families

// The number of the family that's open.
pub var family_number: Size? = none

pub live family = if @family_number is some(number) {
  log.report.families.get(number)
} else {
  none
}

// The site whose lane was last pointed out.
pub var marked_site: Size? = none

pub fn reset() {
  @marked_site = none
  @tab = :families
  @family_number = none
}

pub fn select(chosen: Tab) { @tab = chosen }

pub fn open_family(number: Size) {
  if @family_number != number {
    drafts.start_under_family(log.report.families[number].shape.text())
  } else if @tab != :families {
    // It was left open behind another tab, so it keeps the pattern that was typed under it. That
    // pattern may have been given a cap in Exclusions meanwhile, so the cap is filled in afresh.
    drafts.start_under_family(copy drafts.under_family.pattern)
  }

  @tab = :families
  @family_number = number
  reveal_lane(log.report.crawl.fetches[log.report.families[number].fetches[0]].site)
  Window.focus("family-title")
}

pub fn close_family() {
  number = @family_number else return
  @family_number = none
  @marked_site = none
  Window.focus("family-{number}")
}

pub fn reveal_lane(site: Size) {
  @marked_site = site
  Window.reveal_row("lanes", "{site}")
}

// Brings a stretch of time into view, with some room on each side. On a phone, the chart itself may
// have scrolled away.
pub fn look_at(start: Int, end: Int) {
  Window.scroll_into_view("timeline")
  viewport.glide_to(Span.around(start, end, 0.25))
}

pub fn visit(site: Size, start: Int, end: Int) {
  reveal_lane(site)
  look_at(start, end)
}
