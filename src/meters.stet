// Fills the gaps in the meter readings, by how cold each missing month was.
import big { Integer }
import ./building { Apartment, Problem }
import ./season { Demand, covered_by, covers_half, degree_hours_of }
import ./units { Kwh, MonthlyHeat, is_nearest }

pub data Reading { kwh: Kwh, is_estimate: Bool }

// The heat that meters recorded in heating months, and the degree-hours times floor area that it
// covered. Their ratio says how much heat a household, or the whole building, tends to use.
data Habit { watt_hours: i128 = 0, need: i128 = 0 } where watt_hours >= 0, need >= 0

// The heat that neighbors and shelter spared a household over the season, and that season's
// degree-hours. It's negative if they cost it heat.
data Spared { kwh: Kwh, degree_hours: Int where it > 0 }

// How one meter's gaps in the heating months are filled.
type Method =
  // No meter was read in any heating month.
  | impossible
  // No meter recorded any heat, so there was none to lose to neighbors or to make up for exposure.
  | zero
  // By the household's own habit, so one that keeps its heating off isn't billed like the others.
  | own(Habit)
  // For a poorly read meter, by the building's habit. The heat that its household was spared comes
  // off, since it pays for that separately.
  | common(Habit, Spared)

// Returns each apartment's readings for each month, with an estimate in each gap.
pub fn fill_gaps(apartments: [Apartment], demands: [Demand], spared: [Kwh]) -> List<List<Reading>> {
  require spared.size == apartments.size
  require apartments.all(apartment => apartment.heat_kwh.size == demands.size)
  claim if succeeds {
    result.size == apartments.size
      and every at, apartment in apartments { is_faithful(result[at], apartment.heat_kwh) }
  }

  claim if succeeds {
    every at, apartment in apartments {
      are_estimated(result[at], apartment, spared[at].units, apartments, degree_hours_of(demands))
    }
  }

  claim if succeeds and recorded_nothing(apartments) {
    every readings in result {
      every reading in readings { reading.kwh == 0 }
    }
  }

  claim if apartments.all(apartment => is_fully_read(apartment, demands)) { succeeds }

  habits = apartments.map(apartment => habit_of(apartment, demands))
  common = Habit {
    watt_hours: habits.sum(habit => habit.watt_hours),
    need: habits.sum(habit => habit.need),
  }

  spec cold = degree_hours_of(demands)
  prove common.watt_hours == building_use(apartments, cold)
  prove common.need == building_need(apartments, cold)

  is_heated = apartments.any(apartment => apartment.heat_kwh.any(given => (given else 0) > 0))
  degree_hours = season.total_degree_hours(demands)
  var filled = List<List<Reading>>()
  for at, apartment in apartments {
    invariant filled.size == at

    method: Method = if common.need == 0 {
      :impossible
    } else if not is_heated {
      :zero
    } else if season.is_poorly_read(apartment.heat_kwh, demands) {
      :common(common, Spared { kwh: spared[at], degree_hours })
    } else {
      :own(habits[at])
    }

    readings = fill(apartment, demands, method)
    prove every month, reading in readings {
      if reading.is_estimate {
        is_estimate(reading.kwh.units, apartment, month, spared[at].units, apartments, cold)
      }
    } by {
      if reading.is_estimate and method is :own(_) {
        area_cancels(
          reading.kwh.units,
          own_use(apartment, cold),
          cold[month],
          covered_by(apartment.heat_kwh, cold),
          apartment.area_m2.units,
        )
      }
    }

    filled.push(readings)
  }

  filled
}

// Every reading that was given is kept as it is, and every gap is marked as an estimate, which
// can't be negative.
pub spec fn is_faithful(readings: [Reading], given: [MonthlyHeat?]) -> Bool {
  readings.size == given.size and every at, reading in readings {
    if given[at] is some(kwh) {
      reading.kwh == kwh and not reading.is_estimate
    } else {
      reading.is_estimate and reading.kwh >= 0
    }
  }
}

pub spec fn are_estimated(
  readings: [Reading],
  apartment: Apartment,
  spared: Int,
  apartments: [Apartment],
  degree_hours: [Int],
) -> Bool {
  every month, reading in readings {
    if reading.is_estimate {
      is_estimate(reading.kwh.units, apartment, month, spared, apartments, degree_hours)
    }
  }
}

// To the nearest watt-hour, a gap follows the meter's own readings if they cover half of the
// degree-hours. Otherwise it's the building's use, less the month's part of what the household was
// spared, and at least zero. It's zero if no meter recorded any heat.
pub spec fn is_estimate(
  watt_hours: Int,
  apartment: Apartment,
  month: Int,
  spared: Int,
  apartments: [Apartment],
  degree_hours: [Int],
) -> Bool {
  cold = degree_hours.get(month) else return false
  if cold == 0 or recorded_nothing(apartments) { return watt_hours == 0 }
  if covers_half(apartment.heat_kwh, degree_hours) {
    return is_nearest(
      watt_hours,
      own_use(apartment, degree_hours) * cold,
      covered_by(apartment.heat_kwh, degree_hours),
    )
  }

  is_difference(
    watt_hours,
    building_use(apartments, degree_hours) * (cold * apartment.area_m2.units),
    building_need(apartments, degree_hours),
    spared * cold,
    degree_hours.sum(),
  )
}

// The value is the nearest whole number to a / b - c / d, or zero if that's negative.
spec fn is_difference(value: Int, a: Int, b: Int, c: Int, d: Int) -> Bool {
  b > 0 and d > 0 and is_nearest(value, max(a * d - c * b, 0), b * d)
}

// The watt-hours that a meter recorded in heating months.
spec fn own_use(apartment: Apartment, degree_hours: [Int]) -> Int {
  range_list(0, degree_hours.size).sum(at => {
    if at < apartment.heat_kwh.size and degree_hours[at] > 0 {
      (apartment.heat_kwh[at] else 0).units
    } else {
      0
    }
  })
}

spec fn building_use(apartments: [Apartment], degree_hours: [Int]) -> Int {
  apartments.sum(apartment => own_use(apartment, degree_hours))
}

// The degree-hours times floor area that all of the meters' readings cover.
spec fn building_need(apartments: [Apartment], degree_hours: [Int]) -> Int {
  apartments.sum(
    apartment => covered_by(apartment.heat_kwh, degree_hours) * apartment.area_m2.units
  )
}

// No reading is above zero, in any month.
pub spec fn recorded_nothing(apartments: [Apartment]) -> Bool {
  every apartment in apartments {
    every reading in apartment.heat_kwh { (reading else 0) == 0 }
  }
}

// The meter was read in every heating month.
pub spec fn is_fully_read(apartment: Apartment, demands: [Demand]) -> Bool {
  every at in 0..min(apartment.heat_kwh.size, demands.size) {
    apartment.heat_kwh[at] is not none or demands[at].hours == 0
  }
}

fn fill(apartment: Apartment, demands: [Demand], method: Method) -> List<Reading> {
  require apartment.heat_kwh.size == demands.size
  claim if succeeds { is_faithful(result, apartment.heat_kwh) }
  claim if succeeds {
    every at, reading in result {
      if reading.is_estimate { follows(reading.kwh.units, apartment, demands[at], method) }
    }
  }

  claim if is_fully_read(apartment, demands) { succeeds }

  var readings = List<Reading>()
  for at, given in apartment.heat_kwh {
    kwh = given else estimate(apartment, demands[at], method)
    readings.push(Reading { kwh, is_estimate: given is none })
  }

  readings
}

fn habit_of(apartment: Apartment, demands: [Demand]) -> Habit {
  require apartment.heat_kwh.size == demands.size
  claim result.watt_hours == own_use(apartment, degree_hours_of(demands))
  claim result.need
    == covered_by(apartment.heat_kwh, degree_hours_of(demands)) * apartment.area_m2.units

  spec cold = degree_hours_of(demands)
  var habit = Habit {}
  for at, given in apartment.heat_kwh {
    invariant habit.need == covered_by(apartment.heat_kwh, cold[..at]) * apartment.area_m2.units

    if given is some(kwh) and demands[at].hours > 0 {
      habit.watt_hours += kwh.units
      habit.need += need_of(apartment, demands[at])
    }
  }

  habit
}

fn need_of(apartment: Apartment, demand: Demand) -> Int {
  demand.degree_hours * apartment.area_m2.units
}

fn estimate(apartment: Apartment, demand: Demand, method: Method) -> MonthlyHeat {
  claim if succeeds { follows(result.units, apartment, demand, method) }
  claim if demand.hours == 0 { succeeds }

  if demand.hours == 0 { return 0 }

  rounded = match method {
    :impossible => fail Problem.nothing_to_estimate_from(apartment.name)
    :zero => return 0
    :own(habit) => habit.watt_hours.mul_div(need_of(apartment, demand), habit.need, :half_even)
    :common(habit, spared) => use_less_spared(apartment, demand, habit, spared)
  }

  watt_hours = max(rounded else panic("the input's ranges keep this within 128 bits"), 0)
  if Int.of(watt_hours) is some(units) and MonthlyHeat.of(Kwh.units(units)) is some(kwh) {
    return kwh
  }

  fail Problem.estimate_too_large(apartment.name)
}

// Returns the month's watt-hours by the habit, less its part of the heat that was spared. To round
// just once, the two are put over one denominator, which can take more than 128 bits.
fn use_less_spared(apartment: Apartment, demand: Demand, habit: Habit, spared: Spared) -> i128? {
  claim if result is some(watt_hours) {
    is_difference(
      max(watt_hours, 0),
      habit.watt_hours * (demand.degree_hours * apartment.area_m2.units),
      habit.need,
      spared.kwh.units * demand.degree_hours,
      spared.degree_hours,
    )
  }

  (used, need) = (Integer.from_i128(habit.watt_hours), Integer.from_i128(habit.need))
  usual = used.mul_int(need_of(apartment, demand)).mul_int(spared.degree_hours)
  part = need.mul_int(spared.kwh.units).mul_int(demand.degree_hours)
  (try usual.sub(part).div_rounded(need.mul_int(spared.degree_hours), :half_even)).to_i128()
}

// What `estimate` gives by any method. `is_estimate` also says which method that has to be.
spec fn follows(watt_hours: Int, apartment: Apartment, demand: Demand, method: Method) -> Bool {
  if demand.degree_hours == 0 { return watt_hours == 0 }

  need = demand.degree_hours * apartment.area_m2.units
  match method {
    :impossible => false
    :zero => watt_hours == 0
    :own(habit) => is_nearest(watt_hours, habit.watt_hours * need, habit.need)
    :common(habit, spared) => is_difference(
      watt_hours,
      habit.watt_hours * need,
      habit.need,
      spared.kwh.units * demand.degree_hours,
      spared.degree_hours,
    )
  }
}

proof fn area_cancels(value: Int, used: Int, cold: Int, covered: Int, area: Int) {
  require area > 0
  claim is_nearest(value, used * (cold * area), covered * area)
    == is_nearest(value, used * cold, covered)
}
