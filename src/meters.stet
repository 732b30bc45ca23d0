// Fills the gaps in the meter readings, by how cold each missing month was.
import ./building { Apartment, Problem }
import ./season { Demand }
import ./units { Kwh, MonthlyHeat }

pub data Reading { kwh: Kwh, is_estimate: Bool }

// The heat that meters recorded in heating months, and the degree-hours times floor area that it
// covered. Their ratio says how much heat a household, or the whole building, tends to use.
data Habit { watt_hours: i128 = 0, need: i128 = 0 }

// Returns each apartment's readings for each month. A gap follows the household's own habit, so one
// that keeps its heating off isn't billed like its neighbors. A household with no reading in any
// heating month is given the building's habit.
pub fn fill_gaps(apartments: [Apartment], demands: [Demand]) -> List<List<Reading>> {
  claim if succeeds {
    result.size == apartments.size
      and every at, apartment in apartments { is_faithful(result[at], apartment.heat_kwh) }
  }

  claim if apartments.all(apartment => is_fully_read(apartment, demands)) { succeeds }

  habits = apartments.map(apartment => habit_of(apartment, demands))
  common = Habit {
    watt_hours: habits.sum(habit => habit.watt_hours),
    need: habits.sum(habit => habit.need),
  }

  var filled = List<List<Reading>>()
  for at, apartment in apartments {
    filled.push(fill(apartment, demands, if habits[at].need > 0 { habits[at] } else { common }))
  }

  filled
}

// Every reading that was given is kept as it is, and every gap is marked as an estimate, which
// can't be negative.
pub spec fn is_faithful(readings: [Reading], given: [MonthlyHeat?]) -> Bool {
  readings.size == given.size and every at, reading in readings {
    if given[at] is some(kwh) {
      reading.kwh == kwh and not reading.is_estimate
    } else {
      reading.is_estimate and reading.kwh >= 0
    }
  }
}

// The meter was read in every heating month.
pub spec fn is_fully_read(apartment: Apartment, demands: [Demand]) -> Bool {
  every at in 0..min(apartment.heat_kwh.size, demands.size) {
    apartment.heat_kwh[at] is not none or demands[at].hours == 0
  }
}

fn fill(apartment: Apartment, demands: [Demand], habit: Habit) -> List<Reading> {
  claim if succeeds { is_faithful(result, apartment.heat_kwh) }
  claim if is_fully_read(apartment, demands) { succeeds }

  var readings = List<Reading>()
  for at, given in apartment.heat_kwh {
    kwh = given else estimate(apartment, demands[at], habit)
    readings.push(Reading { kwh, is_estimate: given is none })
  }

  readings
}

fn habit_of(apartment: Apartment, demands: [Demand]) -> Habit {
  var habit = Habit {}
  for at, given in apartment.heat_kwh {
    if given is some(kwh) and demands[at].hours > 0 {
      habit.watt_hours += kwh.units
      habit.need += need_of(apartment, demands[at])
    }
  }

  habit
}

fn need_of(apartment: Apartment, demand: Demand) -> Int {
  demand.degree_hours * apartment.area_m2.units
}

fn estimate(apartment: Apartment, demand: Demand, habit: Habit) -> MonthlyHeat {
  if demand.hours == 0 { return 0 }
  if habit.need == 0 { fail Problem.nothing_to_estimate_from(apartment.name) }

  watt_hours = habit.watt_hours.mul_div(need_of(apartment, demand), habit.need, :half_even)
    else panic("the ranges of readings, areas and temperatures keep this within 128 bits")
  if Int.of(watt_hours) is some(units) and MonthlyHeat.of(Kwh.units(units)) is some(kwh) {
    return kwh
  }

  fail Problem.estimate_too_large(apartment.name)
}
