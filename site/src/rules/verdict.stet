// The trap rule. A family's fetches are cut into four equal quarters, in order of time. It's a trap
// only if its addresses multiply while new content dries up, in each of the last two.

// What one fetch of a family brought.
pub data Visit { has_content: Bool, is_new_address: Bool, is_new_page: Bool }

pub data Quarter { fetches: Size, failures: Size, new_addresses: Size, new_pages: Size }

pub table Verdict | label: Str {
  trap            | "Trap"
  fruitful        | "Finding pages"
  stale           | "Little new"
  failing         | "No content"
  small           | "Too few to tell"
}

pub const least_new_addresses = 10
pub const addresses_per_page = 10
pub const least_fetches = 4 * least_new_addresses

pub fn quarter(visits: [Visit], number: Int) -> Quarter {
  require 0 <= number < 4

  part = visits[visits.size * number / 4..visits.size * (number + 1) / 4]
  Quarter {
    fetches: part.size,
    failures: part.count(visit => not visit.has_content),
    new_addresses: part.count(visit => visit.is_new_address),
    new_pages: part.count(visit => visit.is_new_page),
  }
}

pub fn Quarter.is_multiplying(self) -> Bool {
  @new_addresses >= least_new_addresses and @new_addresses * 4 >= @fetches
}

pub fn Quarter.is_dry(self) -> Bool { @new_pages * addresses_per_page <= @new_addresses }

// The rule in full, with its own numbers, so that a slip above can't change it too.
spec fn multiplies_while_dry(visits: [Visit]) -> Bool {
  addresses = visits.count(visit => visit.is_new_address)
  pages = visits.count(visit => visit.is_new_page)
  addresses >= 10 and 4 * addresses >= visits.size and 10 * pages <= addresses
}

spec fn finds_pages(visits: [Visit]) -> Bool {
  10 * visits.count(visit => visit.is_new_page) > visits.size
}

pub fn judge(visits: [Visit]) -> Verdict {
  spec third = visits[visits.size / 2..visits.size * 3 / 4]
  spec last = visits[visits.size * 3 / 4..]
  spec half = visits[visits.size / 2..]
  spec is_outage = 2 * half.count(visit => not visit.has_content) > half.size
  claim (result == :trap) == (multiplies_while_dry(third) and multiplies_while_dry(last))
  claim if result != :trap {
    (result == :small) == (visits.size < 40)
      and (result == :failing) == (visits.size >= 40 and is_outage)
      and (result == :fruitful)
        == (visits.size >= 40 and not is_outage and finds_pages(half) and finds_pages(last))
  }

  // Someone may block a trap on our word, so these must never be called one: a large archive in
  // which every address is a new page, and a few old addresses that are fetched again and again.
  claim if visits.all(it => it.is_new_page or not it.is_new_address) { result != :trap }
  claim if last.all(visit => not visit.is_new_address) { result != :trap }

  // And someone may pass over a family on our word, so one that has dried up isn't finding pages.
  claim if last.all(visit => not visit.is_new_page) { result != :fruitful }

  late = [quarter(visits, 2), quarter(visits, 3)]
  if late.all(it => it.is_multiplying() and it.is_dry()) { return :trap }
  if visits.size < least_fetches { return :small }

  fetches = late.sum(it => Int(it.fetches))
  if late.sum(it => Int(it.failures)) * 2 > fetches { return :failing }
  if late.sum(it => Int(it.new_pages)) * addresses_per_page <= fetches { return :stale }
  if late[1].new_pages * addresses_per_page > late[1].fetches { :fruitful } else { :stale }
}
