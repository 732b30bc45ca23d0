// What the manager supplies: the bill, the owners' rules, the apartments and their readings.
import json { Json }
import time { Date, YearMonth }
import ./calendar { Calendar }
import ./units {
  Amount, Conductance, FloorArea, MonthlyHeat, Portion, Temperature, max_conductance,
}

pub data Building is Json {
  bill: Amount,
  rules: Rules,
  months: List<Month>,
  apartments: List<Apartment>,
  walls: List<Wall>,
}

// What the owners agreed. Each choice moves money, so none is made for them.
pub data Rules is Json {
  area_percent: Portion,         // This much of the bill goes by floor area, and the rest by heat.
  comfort_c: Temperature,        // The indoor temperature that estimates and allowances assume.
  heating_below_c: Temperature,  // A month that's colder than this outdoors is a heating month.
  neighbor_percent: Portion,     // This much of the heat through shared walls is paid for.
  exposure_percent: Portion,     // This much of an exposed apartment's extra loss is made good.
  cap: Cap,
  // This much of the bill, split by floor area, gives each household's minimum.
  minimum_percent: Portion? = none,
} where heating_below_c <= comfort_c, "heating_below_c can't be above comfort_c"

// The largest adjustment, up or down, that a household may get.
pub type Cap = amount(Amount) | percent_of_metered_share(Portion)

pub data Month is Json { month: YearMonth, outdoor_c: Temperature }

// A list of readings has one entry for each of the building's months, which is none for a gap.
pub data Apartment is Json {
  name: Name,
  area_m2: FloorArea,
  outside_w_per_k: Conductance,  // Of its outside walls, windows, roof and ground floor together.
  heat_kwh: List<MonthlyHeat?>,  // The heat used in the month, and not the meter's running total.
  indoor_c: List<Temperature?>,  // The month's mean.
  // With none it isn't split, and with an empty list it's vacant.
  occupants: List<Occupant>? = none,
}

// Both dates are included, and `to` is none for someone who's staying.
pub data Occupant is Json { name: Name, from: Date, to: Date?, paid: Amount }

// A wall, floor or ceiling that two apartments share. Its conductance is its area times its
// U-value.
pub data Wall is Json { between: (Name, Name), w_per_k: Conductance }

pub type Name = Text where not it.is_blank(), "can't be blank"

// Why a bill can't be divided.
pub type Problem =
  | no_months
  | no_apartments
  | repeated_month(YearMonth)
  | repeated_apartment(Text)
  | wrong_reading_count(apartment: Text, field: Text)
  | unknown_apartment(Text)
  | wall_to_itself(apartment: Text)
  | wall_from_both_sides(first: Text, second: Text)
  | too_much_conductance
  | occupant_leaves_before_arriving(apartment: Text, occupant: Text)
  | occupant_outside_bill(apartment: Text, occupant: Text)
  | occupants_overlap(apartment: Text, first: Text, second: Text, date: Date)
  | nothing_to_estimate_from(apartment: Text)
  | estimate_too_large(apartment: Text)

pub Problem is Shown {
  fn text(self) -> Text {
    match self {
      :no_months => "there are no months"
      :no_apartments => "there are no apartments"
      :repeated_month(month) => "the month {month} is listed twice"
      :repeated_apartment(name) => "the apartment {name} is listed twice"
      :wrong_reading_count(name, field) => "{field} of {name} needs one entry for each month"
      :unknown_apartment(name) => "a wall names {name}, which isn't one of the apartments"
      :wall_to_itself(name) => "a wall has {name} on both sides"
      :wall_from_both_sides(first, second) =>
        "the wall between {first} and {second} is listed from both sides: list each wall once, "
          + "and name the pair in one order if they share several"
      :too_much_conductance => "the shared and outside walls add up to more than {max_conductance.text().without_trailing_zeros()} W/K"
      :occupant_leaves_before_arriving(apartment, name) =>
        "the occupant {name} of {apartment} moves out before moving in"
      :occupant_outside_bill(apartment, name) =>
        "the occupant {name} of {apartment} has no day in the bill's months"
      :occupants_overlap(apartment, first, second, date) =>
        "the occupants {first} and {second} of {apartment} are both there on {date}"
      :nothing_to_estimate_from(name) =>
        "can't fill the gaps in heat_kwh of {name}: no meter was read in any heating month"
      :estimate_too_large(name) =>
        "can't fill the gaps in heat_kwh of {name}: the estimate is more than a reading may be"
    }
  }
}

// Reads a building from JSON. An unknown field is refused, since it may be a misspelled one.
pub fn parse(source: [u8]) -> Building { json.decode_strict<Building>(source) }

// Fails with a Problem if the building's parts don't fit together.
pub fn Building.validate(self) fails Problem {
  claim succeeds == @is_valid()

  if @months.is_empty() { fail Problem.no_months }
  if @apartments.is_empty() { fail Problem.no_apartments }

  var months = Set<YearMonth>()
  for at, entry in @months {
    invariant every month: YearMonth {
      months.has(month) == @months[..at].any(done => done.month == month)
    }

    invariant has_distinct_months(@months[..at])

    if not months.add(entry.month) { fail Problem.repeated_month(entry.month) }
  }

  var names = Set<Text>()
  for at, apartment in @apartments {
    invariant every name: Text { names.has(name) == has_name(@apartments[..at], name) }
    invariant has_distinct_names(@apartments[..at])
    invariant every done in @apartments[..at] {
      done.heat_kwh.size == @months.size and done.indoor_c.size == @months.size
    }

    if not names.add(apartment.name) { fail Problem.repeated_apartment(apartment.name) }
    if apartment.heat_kwh.size != @months.size {
      fail Problem.wrong_reading_count(apartment.name, "heat_kwh")
    }

    if apartment.indoor_c.size != @months.size {
      fail Problem.wrong_reading_count(apartment.name, "indoor_c")
    }
  }

  var pairs = Set<(Text, Text)>()
  for at, wall in @walls {
    invariant every pair: (Text, Text) {
      pairs.has(pair) == @walls[..at].any(done => done.between == pair)
    }

    invariant has_no_reversed_walls(@walls[..at])
    invariant every done in @walls[..at] {
      names.has(done.between.0) and names.has(done.between.1) and done.between.0 != done.between.1
    }

    (first, second) = wall.between
    if not names.has(first) { fail Problem.unknown_apartment(first) }
    if not names.has(second) { fail Problem.unknown_apartment(second) }
    if first == second { fail Problem.wall_to_itself(first) }
    if pairs.has((second, first)) { fail Problem.wall_from_both_sides(first, second) }
    pairs.add((first, second))
  }

  conductance = @walls.sum(wall => i128(wall.w_per_k.units))
    + @apartments.sum(apartment => i128(apartment.outside_w_per_k.units))
  if conductance > max_conductance.units { fail Problem.too_much_conductance }

  billed = Calendar(@months)
  for at, apartment in @apartments {
    invariant every done in @apartments[..at] {
      are_valid_occupants(done.occupants else [], @months)
    }

    if apartment.occupants is some(occupants) {
      validate_occupants(apartment.name, occupants, billed)
    }
  }
}

fn validate_occupants(apartment: Str, occupants: [Occupant], billed: Calendar) fails Problem {
  claim succeeds
    == (are_apart(occupants)
      and every occupant in occupants { occupant.is_in_order() and billed.has_month_for(occupant) })

  for occupant in occupants {
    if occupant.is_gone_by(occupant.from) {
      fail Problem.occupant_leaves_before_arriving(apartment, occupant.name)
    }

    if billed.months_of(occupant).is_empty() {
      fail Problem.occupant_outside_bill(apartment, occupant.name)
    }
  }

  // If any two share a date, then so do two who moved in one after the other.
  arrivals = occupants.sorted_by(occupant => occupant.from)
  proof permutation_all_pairs(arrivals, occupants, (first, second) => do_not_meet(first, second))
  prove are_apart(arrivals) == are_apart(occupants)
  for at in 1..arrivals.size {
    (earlier, later) = (arrivals[at - 1], arrivals[at])
    if not earlier.is_gone_by(later.from) {
      fail Problem.occupants_overlap(apartment, earlier.name, later.name, later.from)
    }
  }

  proof turns_are_apart(arrivals)
}

fn Occupant.is_gone_by(self, date: Date) -> Bool { @to is some(last) and last < date }

pub spec fn Building.is_valid(self) -> Bool {
  @months.size > 0
    and @apartments.size > 0
    and has_distinct_months(@months)
    and has_distinct_names(@apartments)
    and every apartment in @apartments {
      apartment.heat_kwh.size == @months.size and apartment.indoor_c.size == @months.size
    }
    and every wall in @walls {
      has_name(@apartments, wall.between.0)
        and has_name(@apartments, wall.between.1)
        and wall.between.0 != wall.between.1
    }
    and has_no_reversed_walls(@walls)
    and @walls.sum(wall => wall.w_per_k.units)
        + @apartments.sum(apartment => apartment.outside_w_per_k.units)
      <= max_conductance.units
    and every apartment in @apartments { are_valid_occupants(apartment.occupants else [], @months) }
}

spec fn are_valid_occupants(occupants: [Occupant], months: [Month]) -> Bool {
  are_apart(occupants) and every occupant in occupants {
    occupant.is_in_order() and any entry in months { occupant.is_there_in(entry.month) }
  }
}

pub spec fn Occupant.is_in_order(self) -> Bool { @from <= (@to else @from) }

pub spec fn Occupant.is_there_in(self, month: YearMonth) -> Bool {
  @from.year_month() <= month and if @to is some(last) { month <= last.year_month() }
}

spec fn Occupant.is_there_on(self, date: Date) -> Bool { @from <= date <= (@to else date) }

// No two share a date. If they did, they'd both be there on the day that the later one moved in.
spec fn are_apart(occupants: [Occupant]) -> Bool {
  every at, occupant in occupants {
    every earlier in 0..at { do_not_meet(occupants[earlier], occupant) }
  }
}

spec fn do_not_meet(first: Occupant, second: Occupant) -> Bool {
  not first.is_there_on(second.from) and not second.is_there_on(first.from)
}

spec fn has_distinct_months(months: [Month]) -> Bool {
  every at, entry in months {
    every earlier in 0..at { months[earlier].month != entry.month }
  }
}

pub spec fn has_distinct_names(apartments: [Apartment]) -> Bool {
  every at, apartment in apartments {
    every earlier in 0..at { apartments[earlier].name != apartment.name }
  }
}

spec fn has_no_reversed_walls(walls: [Wall]) -> Bool {
  every wall in walls {
    every other in walls {
      wall.between.0 != other.between.1 or wall.between.1 != other.between.0
    }
  }
}

pub spec fn has_name(apartments: [Apartment], name: Str) -> Bool {
  any apartment in apartments { apartment.name == name }
}

proof fn turns_are_apart(arrivals: [Occupant]) {
  require every arrival in arrivals { arrival.is_in_order() }
  require every at in 1..arrivals.size { arrivals[at - 1].is_gone_by(arrivals[at].from) }
  claim every at, arrival in arrivals {
    every earlier in 0..at { arrivals[earlier].is_gone_by(arrival.from) }
  }

  claim are_apart(arrivals)

  if arrivals.size > 1 { turns_are_apart(arrivals[..arrivals.size - 1]) }
}
