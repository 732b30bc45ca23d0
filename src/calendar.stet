// Finds the days of the bill on which each of an apartment's occupants was there.
import time { YearMonth }
import ./building { Month, Occupant }

// One of the bill's months, and its position among them.
pub data Page { month: YearMonth, at: Size }

// The bill's months, which may be listed in any order and may skip some, from first to last.
pub type Calendar { pages: List<Page> }

pub fn Calendar.new(months: [Month]) -> Calendar {
  pages = List.filled_by(months.size, at => Page { month: months[at].month, at })
  Calendar { pages: pages.sorted_by(page => page.month) }
}

// Returns the bill's months in which the occupant has a day.
pub fn Calendar.months_of(self, occupant: Occupant) -> [Page] {
  start = @pages.partition_point(page => page.month < occupant.from.year_month())
  last = occupant.to else return @pages[start..]
  @pages[start..@pages.partition_point(page => page.month <= last.year_month())]
}

// Who had an apartment, and for how much of each month.
pub data Occupancy {
  // Each occupant's days in the bill's months, and then the vacancy's, if it has any.
  days: List<Int>,
  // The stays in each of the building's months. Together they fill it, and they're in the same
  // order as `days`, which decides who gets an odd watt-hour.
  months: List<List<Stay>>,
}

// One occupant's part of one month. `who` is a position in the occupancy's `days`.
pub data Stay { who: Size, days: Int where 1 <= it <= 31 }

// Shares out the bill's days among a valid apartment's occupants, and gives the rest to the
// vacancy.
pub fn Calendar.occupancy(self, occupants: [Occupant]) -> Occupancy {
  var months = List.filled(@pages.size, List<Stay>()), days = List<Int>()
  for who, occupant in occupants {
    var total = 0
    for page in @months_of(occupant) {
      stay = Stay { who, days: days_in(page.month, occupant) }
      months[page.at].push(stay)
      total += stay.days
    }

    days.push(total)
  }

  var vacant = 0
  for page in @pages {
    left = page.month.last_day().day - months[page.at].sum(stay => Int(stay.days))
    if left != 0 {
      months[page.at].push(Stay { who: occupants.size, days: left })
    }

    vacant += left
  }

  if vacant > 0 { days.push(vacant) }
  Occupancy { days, months }
}

fn days_in(month: YearMonth, occupant: Occupant) -> Int {
  first = max(occupant.from, month.first_day())
  last = if occupant.to is some(to) { min(to, month.last_day()) } else { month.last_day() }
  last.day - first.day + 1
}
