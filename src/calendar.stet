// Finds the days of the bill on which each of an apartment's occupants was there.
import time { YearMonth }
import ./building { Month, Occupant }

// One of the bill's months, and its position among them.
pub data Page { month: YearMonth, at: Size }

// The bill's months, which may be listed in any order and may skip some, from first to last.
pub type Calendar { pages: List<Page> }
  claim every at, page in @pages {
    every earlier in 0..at { @pages[earlier].month <= page.month }
  }

pub fn Calendar.new(months: [Month]) -> Calendar {
  claim result.is_of(months)

  pages = List.filled_by(months.size, at => Page { month: months[at].month, at })
  prove pages.map(page => page.month) == months.map(entry => entry.month)
  Calendar { pages: pages.sorted_by(page => page.month) }
}

// Returns the bill's months in which the occupant has a day.
pub fn Calendar.months_of(self, occupant: Occupant) -> [Page] {
  claim if occupant.is_in_order() { result.is_empty() != @has_month_for(occupant) }
  claim result.sum(page => days_there(page.month, occupant)) == days_among(@listed(), occupant)
  claim every page in result { occupant.is_there_in(page.month) }

  start = @pages.partition_point(page => page.month < occupant.from.year_month())
  last = occupant.to else return @pages[start..]
  @pages[start..@pages.partition_point(page => page.month <= last.year_month())]
}

// Who had an apartment, and for how much of each month.
pub data Occupancy {
  // Each occupant's days in the bill's months, and then the vacancy's, if it has any.
  days: List<Int>,
  // The stays in each of the building's months. Together they fill it, and they're in the same
  // order as `days`, which decides who gets an odd watt-hour.
  months: List<List<Stay>>,
}

// One occupant's part of one month. `who` is a position in the occupancy's `days`.
pub data Stay { who: Size, days: Int where 1 <= it <= 31 }

// Shares out the bill's days among a valid apartment's occupants, and gives the rest to the
// vacancy.
pub fn Calendar.occupancy(self, occupants: [Occupant]) -> Occupancy {
  claim are_days_of(result.days, occupants, @listed())

  var months = List.filled(@pages.size, List<Stay>()), days = List<Int>()
  for who, occupant in occupants {
    invariant days.size == who
      and every done in 0..who { days[done] == days_among(@listed(), occupants[done]) }

    var total = 0
    pages = @months_of(occupant)
    for at, page in pages {
      invariant total == pages[..at].sum(done => days_there(done.month, occupant))

      stay = Stay { who, days: days_in(page.month, occupant) }
      months[page.at].push(stay)
      total += stay.days
    }

    days.push(total)
  }

  for page in @pages {
    left = page.month.last_day().day - months[page.at].sum(stay => Int(stay.days))
    if left != 0 {
      months[page.at].push(Stay { who: occupants.size, days: left })
    }
  }

  vacant = @pages.sum(page => Int(page.month.last_day().day)) - days.sum()
  if vacant > 0 { days.push(vacant) }
  Occupancy { days, months }
}

fn days_in(month: YearMonth, occupant: Occupant) -> Int {
  claim if occupant.is_there_in(month) and result > 0 { result == days_there(month, occupant) }

  first = max(occupant.from, month.first_day())
  last = if occupant.to is some(to) { min(to, month.last_day()) } else { month.last_day() }
  prove if occupant.is_there_in(month) and first.day <= last.day {
    days_there(month, occupant) == last.day - first.day + 1
  } by {
    counts_a_run(month, occupant, first.day, last.day, time.month_length(month.year, month.month))
  }

  last.day - first.day + 1
}

pub spec fn Calendar.is_of(self, months: [Month]) -> Bool {
  is_permutation(@listed(), months.map(entry => entry.month))
}

pub spec fn Calendar.has_month_for(self, occupant: Occupant) -> Bool {
  @listed().any(month => occupant.is_there_in(month))
}

pub spec fn Calendar.listed(self) -> [YearMonth] { @pages.map(page => page.month) }

// Each occupant has their own days in the months, and any that are left are the vacancy's.
pub spec fn are_days_of(days: [Int], occupants: [Occupant], months: [YearMonth]) -> Bool {
  covered = occupants.map(occupant => days_among(months, occupant))
  vacant = months.sum(month => time.month_length(month.year, month.month)) - covered.sum()
  days == if vacant > 0 { covered + [vacant] } else { covered }
}

spec fn days_among(months: [YearMonth], occupant: Occupant) -> Int {
  months.sum(month => days_there(month, occupant))
}

// How many of the month's dates are from the occupant's first to their last, both included.
spec fn days_there(month: YearMonth, occupant: Occupant) -> Int {
  range_list(1, time.month_length(month.year, month.month) + 1)
    .count(day => is_there(occupant, month, day))
}

spec fn is_there(occupant: Occupant, month: YearMonth, day: Int) -> Bool {
  from = occupant.from
  (from.year_month() < month or (from.year_month() == month and from.day <= day))
    and if occupant.to is some(to) {
      month < to.year_month() or (month == to.year_month() and day <= to.day)
    }
}

proof fn counts_a_run(month: YearMonth, occupant: Occupant, first: Int, last: Int, length: Int) {
  require 1 <= first <= last, length >= 0
  require every day in 1..=length { is_there(occupant, month, day) == (first <= day <= last) }
  claim range_list(1, length + 1).count(day => is_there(occupant, month, day))
    == max(min(last, length) - first + 1, 0)

  if length > 0 { counts_a_run(month, occupant, first, last, length - 1) }
}

// The days don't depend on the order in which the months are listed, and somebody has them.
pub proof fn order_is_ignored(
  days: [Int],
  occupants: [Occupant],
  billed: Calendar,
  months: [Month],
) {
  require billed.is_of(months), are_days_of(days, occupants, billed.listed())
  claim are_days_of(days, occupants, months.map(entry => entry.month))
  claim if months.size > 0 { days.size > 0 }

  given = months.map(entry => entry.month)
  prove every occupant in occupants {
    days_among(billed.listed(), occupant) == days_among(given, occupant)
  }
}
