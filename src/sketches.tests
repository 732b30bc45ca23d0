// Generates buildings of many sizes.
import random
import time { Date }
import ./building { Apartment, Building, Cap, Month, Occupant, Rules, Wall }
import ./samples
import ./units { Amount, Conductance, FloorArea, Kwh, MonthlyHeat, Money, Portion, Temperature }

// Any values that the input allows, in a shape that's always a valid building.
pub data Sketch {
  bill: Amount,
  rules: Rules,
  outdoor_c: List<Temperature> where 1 <= it.size <= 14,
  homes: List<HomeSketch> where 1 <= it.size <= 12,
  walls: List<WallSketch> where it.size <= 28,
}

pub data HomeSketch {
  area_m2: FloorArea,
  outside_w_per_k: SmallConductance,
  heat_kwh: [MonthlyHeat?; 14],
  indoor_c: [Temperature?; 14],
}

// The two numbers pick an apartment, and one of the others.
pub data WallSketch { first: u8, step: u8, w_per_k: SmallConductance }

// Twelve of these stay within the building's total, and so does a quarter of forty.
pub type SmallConductance = Conductance where it <= 800_000

pub fn Sketch.building(self) -> Building {
  (month_count, home_count) = (@outdoor_c.size, @homes.size)
  walls = if home_count == 1 { [] } else { @walls.map(wall => wall.among(home_count)) }
  within_total_conductance(Building {
    bill: @bill,
    rules: @rules,
    months: List.filled_by(month_count, at => nth_month(at, @outdoor_c[at])),
    apartments: List.filled_by(home_count, at => Apartment {
      name: "{at}",
      area_m2: @homes[at].area_m2,
      outside_w_per_k: @homes[at].outside_w_per_k,
      heat_kwh: copy @homes[at].heat_kwh[..month_count],
      indoor_c: copy @homes[at].indoor_c[..month_count],
    }),
    walls: samples.in_one_order(walls),
  })
}

fn WallSketch.among(self, home_count: Int) -> Wall {
  first = @first % home_count
  second = (first + 1 + @step % (home_count - 1)) % home_count
  samples.wall("{first}", "{second}", @w_per_k)
}

// Cuts every W/K to a quarter, if together they're more than a building may have.
fn within_total_conductance(take building: Building) -> Building {
  total = building.walls.sum(wall => wall.w_per_k.units)
    + building.apartments.sum(home => home.outside_w_per_k.units)
  if total <= units.max_conductance.units { return building }

  for edit wall in building.walls { wall.w_per_k = quarter_of(wall.w_per_k) }
  for edit home in building.apartments { home.outside_w_per_k = quarter_of(home.outside_w_per_k) }
  building
}

fn quarter_of(w_per_k: Conductance) -> Conductance {
  Conductance(units.WattsPerKelvin.units(w_per_k.units / 4))
}

// A sketch's values lean toward the ends of their ranges, where most adjustments are zero or
// capped. These are like a real building's, with up to 40 apartments and 30 months, listed in any
// order.
pub fn ordinary(seed: u64) -> Building {
  var rng = random.new(seed)
  var months = List<Month>()
  for at in 0..1 + rng.below(30) { months.push(nth_month(at, Temperature(rng.below(25) - 5))) }
  rng.shuffle(edit months)

  count = 1 + rng.below(40)
  cap: Cap = if rng.below(2) == 0 {
    :percent_of_metered_share(Portion(rng.below(101)))
  } else {
    :amount(Amount(Money.units(rng.below(150_00 * months.size))))
  }

  var building = Building {
    bill: Amount(Money.units(rng.below(100_00 * count * months.size))),
    rules: Rules {
      ..samples.rules(),
      area_percent: Portion(rng.below(71)),
      neighbor_percent: Portion(rng.below(101)),
      exposure_percent: Portion(rng.below(101)),
      cap,
    },
    months,
    apartments: [],
    walls: [],
  }

  for at in 0..count {
    building.apartments.push(ordinary_home("{at}", building.months.size, edit rng))
    for _ in 0..min(at, 3) {
      sides = ["{at}", "{rng.below(at)}"]
      first = rng.below(2)
      building.walls.push(samples.wall(sides[first], sides[1 - first], Conductance(rng.below(60))))
    }
  }

  building.walls = samples.in_one_order(building.walls)
  building
}

// Some households keep their heating off, and some have a dead meter or sensor.
fn ordinary_home(name: Str, month_count: Int, edit rng: random.Rng) -> Apartment {
  gap_percents = [0, 0, 10, 10, 50, 100]
  meter_gaps = gap_percents[rng.below(6)]
  sensor_gaps = gap_percents[rng.below(6)]
  most_watt_hours = if rng.below(8) == 0 { 0 } else { 600_000 }

  var home = samples.apartment(name, [], FloorArea(30 + 10 * rng.below(10)))
  home.outside_w_per_k = Conductance(5 + rng.below(40))
  for _ in 0..month_count {
    heat = MonthlyHeat(Kwh.units(rng.below(most_watt_hours + 1)))
    indoor = Temperature(units.Celsius.units(17_00 + 10 * rng.below(60)))
    home.heat_kwh.push(if rng.below(100) < meter_gaps { none } else { heat })
    home.indoor_c.push(if rng.below(100) < sensor_gaps { none } else { indoor })
  }

  home
}

// Turns every reading to 0, and leaves the gaps.
pub fn unheated(take building: Building) -> Building {
  for edit apartment in building.apartments {
    for edit reading in apartment.heat_kwh {
      if reading is not none { reading = 0 }
    }
  }

  building
}

// An ordinary building with a minimum, which `more` chooses. In half of the buildings it also
// raises the cap, which would mostly hold the minimum back.
pub fn with_minimum(seed: u64, more: u64) -> Building {
  var building = ordinary(seed), rng = random.new(more)
  building.rules.minimum_percent = Portion(units.Percent.units(rng.below(100_01)))
  if rng.below(2) == 0 {
    building.rules.cap = :amount(Amount(Money.units(building.bill.units / (1 + rng.below(50)))))
  }

  building
}

pub fn with_minimum_and_occupants(seed: u64, more: u64) -> Building {
  with_occupants(with_minimum(seed, more), more)
}

// Four apartments with a minimum. Among so few, one household's limit often leaves the others with
// no room, and a bill of a few cents makes the odd ones count.
pub fn small(seed: u64) -> Building {
  var rng = random.new(seed)
  kwh = List.filled_by(4, _ => MonthlyHeat(rng.below([100, 400][rng.below(2)])))
  var building = samples.four_using(kwh, Portion(rng.below(101)))
  building.months = [nth_month(2, 0)]  // A January that `with_occupants` has dates for.
  building.bill = Amount(Money.units(rng.below([40, 400_00][rng.below(2)])))
  building.rules.area_percent = Portion(rng.below([1, 101][rng.below(2)]))
  building.rules.cap = :amount(Amount(Money.units(rng.below(1 + building.bill.units / 8))))
  for edit home in building.apartments {
    home.area_m2 = FloorArea(30 + rng.below(60))
    home.indoor_c = [Temperature(18 + rng.below(5))]
  }

  building.walls = [("A", "B"), ("B", "C"), ("C", "D"), ("A", "D")].map(
    ((first, second)) => samples.wall(first, second, Conductance(rng.below(30)))
  )
  building
}

// Gives most of the apartments some occupants. In half of the buildings it also moves the months
// apart, so that the bill skips every other one.
pub fn with_occupants(take building: Building, seed: u64) -> Building {
  var rng = random.new(seed)
  if rng.below(2) == 0 {
    start = nth_month(0, 0).month
    for edit entry in building.months {
      entry = nth_month(2 * start.months_until(entry.month), entry.outdoor_c)
    }
  }

  for edit apartment in building.apartments {
    if rng.below(4) > 0 { apartment.occupants = occupants(building.months, edit rng) }
  }

  building
}

// The stays are of a day to a few years, with or without days between them, and in any order.
fn occupants(months: [Month], edit rng: random.Rng) -> List<Occupant> {
  var listed = List<Occupant>(), from = later(samples.date("2027-10-20"), rng.below(25))
  for _ in 0..rng.below(7) {
    to = later(from, rng.below([1, 15, 60, 200, 1000][rng.below(5)]))
    is_staying = rng.below(6) == 0
    if months.any(
      entry => from <= entry.month.last_day() and (is_staying or entry.month.first_day() <= to)
    ) {
      listed.push(Occupant {
        name: "Lease{rng.below(5)}",
        from,
        to: if is_staying { none } else { to },
        paid: Amount(Money.units(rng.below(500_00))),
      })
    }

    if is_staying { break }
    from = later(to, 1 + rng.below([1, 1, 3, 90][rng.below(4)]))
  }

  rng.shuffle(edit listed)
  listed
}

fn later(date: Date, days: Int) -> Date { date.plus_days(days) else panic("it's before 9999") }

// The fourth month is a leap February.
fn nth_month(at: Int, outdoor_c: Temperature) -> Month {
  samples.month("{2027 + (at + 10) / 12}-{((at + 10) % 12 + 1).zero_pad(2)}", outdoor_c)
}
