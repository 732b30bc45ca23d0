// How long and how hard the building had to be heated in each month.
import time
import ./building { Month, Rules }

// Both numbers are 0 outside the heating months, when any warmth is the sun's and nobody bought it.
pub data Demand {
  hours: Int where 0 <= it <= 31 * 24,
  // The hours times how far the outdoors was below the comfort temperature, in hundredths of a
  // degree.
  degree_hours: Int where 0 <= it <= 31 * 24 * 200_00,
} where (hours == 0) == (degree_hours == 0)

// Returns the demand of each month, in the same order.
pub fn demands(months: [Month], rules: Rules) -> List<Demand> {
  claim result.size == months.size
  claim every at, month in months { result[at].hours == heating_hours(month, rules) }
  claim every at, month in months {
    result[at].degree_hours == heating_degree_hours(month, rules)
  }

  months.map(month => demand_in(month, rules))
}

fn demand_in(month: Month, rules: Rules) -> Demand {
  if month.outdoor_c >= rules.heating_below_c { return Demand { hours: 0, degree_hours: 0 } }

  hours = month.month.last_day().day * 24
  Demand { hours, degree_hours: hours * (rules.comfort_c - month.outdoor_c).units }
}

pub fn total_degree_hours(demands: [Demand]) -> Int {
  claim result == degree_hours_of(demands).sum()

  demands.sum(demand => demand.degree_hours)
}

// Whether a meter's or a sensor's readings cover less than half of the season's degree-hours.
pub fn is_poorly_read<T>(readings: [T?], demands: [Demand]) -> Bool {
  require readings.size == demands.size
  claim result != covers_half(readings, degree_hours_of(demands))

  var covered = 0
  for at, reading in readings {
    invariant covered == covered_by(readings, degree_hours_of(demands)[..at])

    if reading is not none { covered += demands[at].degree_hours }
  }

  2 * covered < total_degree_hours(demands)
}

// All of a heating month's hours, and none of any other month's.
pub spec fn heating_hours(month: Month, rules: Rules) -> Int {
  if month.outdoor_c < rules.heating_below_c {
    24 * time.month_length(month.month.year, month.month.month)
  } else {
    0
  }
}

// Those hours times how far the outdoors was below the comfort temperature.
pub spec fn heating_degree_hours(month: Month, rules: Rules) -> Int {
  heating_hours(month, rules) * (rules.comfort_c.units - month.outdoor_c.units)
}

pub spec fn degree_hours_of(demands: [Demand]) -> [Int] {
  demands.map(demand => demand.degree_hours)
}

// The degree-hours of the months that have a reading.
pub spec fn covered_by<T: Exact>(readings: [T?], degree_hours: [Int]) -> Int {
  range_list(0, degree_hours.size)
    .sum(at => if at < readings.size and readings[at] is not none { degree_hours[at] } else { 0 })
}

pub spec fn covers_half<T: Exact>(readings: [T?], degree_hours: [Int]) -> Bool {
  2 * covered_by(readings, degree_hours) >= degree_hours.sum()
}
