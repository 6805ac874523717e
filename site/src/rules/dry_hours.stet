// The hours of the clock in which the crawler fetched something and found nothing new. An hour
// with no fetches isn't dry, since the crawler wasn't running.
import ../words { hour }
import ./crawl { Crawl }

// One or more dry hours in a row.
pub data Spell {
  start: Int,
  hours: Size,
  fetch_count: Size,
  // The family that took the most fetches meanwhile, and how many.
  busiest_family: Size,
  busiest_count: Size,
}

pub fn Spell.end(self) -> Int { @start + @hours * hour }

pub fn total_hours(spells: [Spell]) -> Int { spells.sum(spell => Int(spell.hours)) }

// The spells are in order of time.
pub fn spells_of(crawl: Crawl) -> List<Spell> {
  fetches = crawl.fetches
  var fruitful_hours = Set<Int>()
  for index, fetch in fetches {
    if crawl.finds[index] { fruitful_hours.add(fetch.at / hour) }
  }

  var runs = List<Run>()
  for fetch in fetches {
    number = fetch.at / hour
    if fruitful_hours.has(number) { continue }
    goes_on = runs.last() is some(run) and number <= run.last_hour + 1
    if not goes_on { runs.push(Run { first_hour: number, last_hour: number }) }

    edit run = runs[runs.size - 1]
    run.last_hour = number
    run.family_counts.get_or_insert(fetch.family, 0) += 1
  }

  runs.map(run => run.spell())
}

data Run { first_hour: Int, last_hour: Int, family_counts: Map<Size, Int> = Map() }

fn Run.spell(self) -> Spell {
  families = @family_counts.keys()
  busiest = families.max_by(family => @family_counts[family]) else panic("a run has a fetch")
  Spell {
    start: @first_hour * hour,
    hours: @last_hour - @first_hour + 1,
    fetch_count: @family_counts.values().sum(),
    busiest_family: busiest,
    busiest_count: @family_counts[busiest],
  }
}
