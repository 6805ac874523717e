// Which of the five marks a family gets. Its fetches are cut into four equal quarters, in order of
// time, and it's judged on the last two. trap_rule.stet restates the first mark for the claims.

// What one fetch of a family brought.
pub data Visit { has_content: Bool, is_new_address: Bool, is_new_page: Bool }

pub data Quarter { fetches: Size, without_content: Size, new_addresses: Size, new_pages: Size }

pub table Verdict | label: Str {
  trap            | "Trap"
  fruitful        | "Finding pages"
  stale           | "Little new"
  failing         | "No content"
  small           | "Too few to tell"
}

// The trap rule's numbers.
const least_new_addresses = 10
const addresses_per_page = 10

// The other marks' numbers.
const least_fetches = 40
const fetches_per_page = 10

pub fn quarter(visits: [Visit], number: Int) -> Quarter {
  require 0 <= number < 4

  part = visits[visits.size * number / 4..visits.size * (number + 1) / 4]
  Quarter {
    fetches: part.size,
    without_content: part.count(visit => not visit.has_content),
    new_addresses: part.count(visit => visit.is_new_address),
    new_pages: part.count(visit => visit.is_new_page),
  }
}

pub fn Quarter.is_multiplying(self) -> Bool {
  @new_addresses >= least_new_addresses and @new_addresses * 4 >= @fetches
}

pub fn Quarter.is_dry(self) -> Bool { @new_pages * addresses_per_page <= @new_addresses }

fn mostly_lack_content(quarters: [Quarter]) -> Bool {
  quarters.sum(it => Int(it.without_content)) * 2 > fetches_in(quarters)
}

fn are_finding_pages(quarters: [Quarter]) -> Bool {
  quarters.sum(it => Int(it.new_pages)) * fetches_per_page > fetches_in(quarters)
}

fn fetches_in(quarters: [Quarter]) -> Int { quarters.sum(it => Int(it.fetches)) }

// These two have the rules in full, with their own numbers, so that a slip above can't change them.
spec fn multiplies_while_dry(visits: [Visit]) -> Bool {
  addresses = visits.count(visit => visit.is_new_address)
  pages = visits.count(visit => visit.is_new_page)
  addresses >= 10 and 4 * addresses >= visits.size and 10 * pages <= addresses
}

spec fn finds_pages(visits: [Visit]) -> Bool {
  10 * visits.count(visit => visit.is_new_page) > visits.size
}

pub fn judge(visits: [Visit]) -> Verdict {
  spec third = visits[visits.size / 2..visits.size * 3 / 4]
  spec last = visits[visits.size * 3 / 4..]
  spec half = visits[visits.size / 2..]
  spec is_outage = 2 * half.count(visit => not visit.has_content) > half.size
  claim (result == :trap) == (multiplies_while_dry(third) and multiplies_while_dry(last))
  claim if result != :trap {
    (result == :small) == (visits.size < 40)
      and (result == :failing) == (visits.size >= 40 and is_outage)
      and (result == :fruitful)
        == (visits.size >= 40 and not is_outage and finds_pages(half) and finds_pages(last))
  }

  // Someone may block a trap on our word, so these must never be called one: a large archive in
  // which every address is a new page, and a few old addresses that are fetched again and again.
  claim if visits.all(it => it.is_new_page or not it.is_new_address) { result != :trap }
  claim if last.all(visit => not visit.is_new_address) { result != :trap }

  // And someone may pass over a family on our word, so one that has dried up isn't finding pages.
  claim if last.all(visit => not visit.is_new_page) { result != :fruitful }

  late = [quarter(visits, 2), quarter(visits, 3)]
  if late.all(it => it.is_multiplying() and it.is_dry()) { return :trap }
  if visits.size < least_fetches { return :small }
  if mostly_lack_content(late) { return :failing }
  if are_finding_pages(late) and are_finding_pages([late[1]]) { :fruitful } else { :stale }
}
