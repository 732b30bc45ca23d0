// Fills the gaps in the meter readings, by how cold each missing month was.
import big { Integer }
import ./building { Apartment, Problem }
import ./season { Demand }
import ./units { Kwh, MonthlyHeat }

pub data Reading { kwh: Kwh, is_estimate: Bool }

// The heat that meters recorded in heating months, and the degree-hours times floor area that it
// covered. Their ratio says how much heat a household, or the whole building, tends to use.
data Habit { watt_hours: i128 = 0, need: i128 = 0 }

// The heat that neighbors and shelter spared a household over the season, and that season's
// degree-hours. It's negative if they cost it heat.
data Spared { kwh: Kwh, degree_hours: Int }

// Returns each apartment's readings for each month. A gap follows the household's own habit, so one
// that keeps its heating off isn't billed like its neighbors. A poorly read meter is given the
// building's habit, less the heat that its household was spared, which it pays for separately.
pub fn fill_gaps(apartments: [Apartment], demands: [Demand], spared: [Kwh]) -> List<List<Reading>> {
  require spared.size == apartments.size
  claim if succeeds {
    result.size == apartments.size
      and every at, apartment in apartments { is_faithful(result[at], apartment.heat_kwh) }
  }

  claim if apartments.all(apartment => is_fully_read(apartment, demands)) { succeeds }

  habits = apartments.map(apartment => habit_of(apartment, demands))
  common = Habit {
    watt_hours: habits.sum(habit => habit.watt_hours),
    need: habits.sum(habit => habit.need),
  }

  degree_hours = season.total_degree_hours(demands)
  var filled = List<List<Reading>>()
  for at, apartment in apartments {
    if season.is_poorly_read(apartment.heat_kwh, demands) {
      filled.push(fill(apartment, demands, common, less: Spared { kwh: spared[at], degree_hours }))
    } else {
      filled.push(fill(apartment, demands, habits[at], less: none))
    }
  }

  filled
}

// Every reading that was given is kept as it is, and every gap is marked as an estimate, which
// can't be negative.
pub spec fn is_faithful(readings: [Reading], given: [MonthlyHeat?]) -> Bool {
  readings.size == given.size and every at, reading in readings {
    if given[at] is some(kwh) {
      reading.kwh == kwh and not reading.is_estimate
    } else {
      reading.is_estimate and reading.kwh >= 0
    }
  }
}

// The meter was read in every heating month.
pub spec fn is_fully_read(apartment: Apartment, demands: [Demand]) -> Bool {
  every at in 0..min(apartment.heat_kwh.size, demands.size) {
    apartment.heat_kwh[at] is not none or demands[at].hours == 0
  }
}

fn fill(apartment: Apartment, demands: [Demand], habit: Habit, less: Spared?) -> List<Reading> {
  claim if succeeds { is_faithful(result, apartment.heat_kwh) }
  claim if is_fully_read(apartment, demands) { succeeds }

  var readings = List<Reading>()
  for at, given in apartment.heat_kwh {
    kwh = given else estimate(apartment, demands[at], habit, less)
    readings.push(Reading { kwh, is_estimate: given is none })
  }

  readings
}

fn habit_of(apartment: Apartment, demands: [Demand]) -> Habit {
  var habit = Habit {}
  for at, given in apartment.heat_kwh {
    if given is some(kwh) and demands[at].hours > 0 {
      habit.watt_hours += kwh.units
      habit.need += need_of(apartment, demands[at])
    }
  }

  habit
}

fn need_of(apartment: Apartment, demand: Demand) -> Int {
  demand.degree_hours * apartment.area_m2.units
}

fn estimate(apartment: Apartment, demand: Demand, habit: Habit, less: Spared?) -> MonthlyHeat {
  if demand.hours == 0 { return 0 }
  if habit.need == 0 { fail Problem.nothing_to_estimate_from(apartment.name) }

  rounded = if less is some(spared) {
    use_less_spared(apartment, demand, habit, spared)
  } else {
    habit.watt_hours.mul_div(need_of(apartment, demand), habit.need, :half_even)
  }

  watt_hours = max(rounded else panic("the input's ranges keep this within 128 bits"), 0)
  if Int.of(watt_hours) is some(units) and MonthlyHeat.of(Kwh.units(units)) is some(kwh) {
    return kwh
  }

  fail Problem.estimate_too_large(apartment.name)
}

// Returns the month's watt-hours by the habit, less its part of the heat that was spared. To round
// just once, the two are put over one denominator, which can take more than 128 bits.
fn use_less_spared(apartment: Apartment, demand: Demand, habit: Habit, spared: Spared) -> i128? {
  (used, need) = (Integer.from_i128(habit.watt_hours), Integer.from_i128(habit.need))
  usual = used.mul_int(need_of(apartment, demand)).mul_int(spared.degree_hours)
  part = need.mul_int(spared.kwh.units).mul_int(demand.degree_hours)
  (try usual.sub(part).div_rounded(need.mul_int(spared.degree_hours), :half_even)).to_i128()
}
