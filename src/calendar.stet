// Finds the days of the bill on which each of an apartment's occupants was there.
import time { YearMonth }
import ./building { Month, Occupant }

// One of the bill's months, and its position among them.
pub data Page { month: YearMonth, at: Size }

// The bill's months, which may be listed in any order and may skip some, from first to last.
pub type Calendar { pages: List<Page> }

pub fn Calendar.new(months: [Month]) -> Calendar {
  pages = List.filled_by(months.size, at => Page { month: months[at].month, at })
  Calendar { pages: pages.sorted_by(page => page.month) }
}

// Returns the bill's months in which the occupant has a day.
pub fn Calendar.months_of(self, occupant: Occupant) -> [Page] {
  start = @pages.partition_point(page => page.month < occupant.from.year_month())
  last = occupant.to else return @pages[start..]
  @pages[start..@pages.partition_point(page => page.month <= last.year_month())]
}
