import ./samples { occupant }

test "a building needs months and apartments" {
  expect Building { ..samples.pair(), months: [] }.validate() fails :no_months
  expect Building { ..samples.pair(), apartments: [] }.validate() fails :no_apartments
}

test "a month can't be listed twice" {
  var building = samples.pair()
  building.months.push(samples.month("2026-04"))
  expect building.validate() fails :repeated_month(_)
}

test "an apartment can't be listed twice" {
  var building = samples.pair()
  building.apartments[1].name = "A"
  expect building.validate() fails :repeated_apartment("A")
}

test "readings have to line up with the months" {
  var building = samples.pair()
  building.apartments[1].heat_kwh.push(1)
  expect building.validate() fails :wrong_reading_count("B", "heat_kwh")

  building.apartments[0].indoor_c = []
  expect building.validate() fails :wrong_reading_count("A", "indoor_c")
}

fn with_walls(take walls: List<Wall>) -> Building { Building { ..samples.pair(), walls } }

test "a wall joins two different apartments of the building" {
  expect with_walls([samples.wall("C", "A", 1)]).validate() fails :unknown_apartment("C")
  expect with_walls([samples.wall("A", "C", 1)]).validate() fails :unknown_apartment("C")
  expect with_walls([samples.wall("A", "A", 1)]).validate() fails :wall_to_itself("A")
}

test "a wall can't be listed from both sides, whatever its W/K" {
  w_per_k: Conductance = each(0, 37.5, 100, 10_000_000)
  expect with_walls([samples.wall("A", "B", 100), samples.wall("B", "A", w_per_k)])
    .validate() fails :wall_from_both_sides("B", "A")
}

data Sides { first: Int where 0 <= it < 4, step: Int where 1 <= it < 4 }

test "the first wall that reverses an earlier one is refused, and no other" (sides: List<Sides>) {
  var building = with_walls([])
  building.apartments = ["0", "1", "2", "3"].map(name => samples.apartment(name, [0]))
  building.walls = sides.map(it => samples.wall("{it.first}", "{(it.first + it.step) % 4}", 1))

  for at, wall in building.walls {
    (first, second) = wall.between
    if building.walls[..at].any(earlier => earlier.between == (second, first)) {
      building.validate() catch problem {
        expect problem == :wall_from_both_sides(first, second)
        return
      }

      panic("the building was accepted")
    }
  }

  building.validate()
}

test "the walls' total conductance is limited" {
  largest = samples.wall("A", "B", 10_000_000)
  with_walls([largest]).validate()
  expect with_walls([largest, samples.wall("A", "B", 0.000001)])
    .validate() fails :too_much_conductance

  var building = with_walls([largest])
  building.apartments[0].outside_w_per_k = 0.000001
  expect building.validate() fails :too_much_conductance
}

// The bill is for April and January 2026, listed in that order.
fn with_occupants(take occupants: List<Occupant>) -> Building {
  var building = with_walls([])
  building.months.push(samples.month("2026-01"))
  building.apartments = ["A", "B"].map(name => samples.apartment(name, [0, 0]))
  building.apartments[1].occupants = occupants
  building
}

test "an occupant can stay for one day, but can't move out before moving in" {
  with_occupants([occupant("X", "2026-04-10", "2026-04-10")]).validate()
  to = each("2026-04-09", "2026-01-20", "2020-01-01")
  expect with_occupants([occupant("X", "2026-04-10", to)])
    .validate() fails :occupant_leaves_before_arriving("B", "X")
}

test "an occupant with no day in the bill's months is refused, even between two of them" {
  outsider = each(
    occupant("X", "0000-01-01", "2025-12-31"),
    occupant("X", "2026-02-01", "2026-03-31"),
    occupant("X", "2026-05-01"),
    occupant("X", "9999-12-31", "9999-12-31"),
  )
  expect with_occupants([outsider]).validate() fails :occupant_outside_bill("B", "X")
}

test "one day in the bill's months is enough" {
  insider = each(
    occupant("X", "0000-01-01", "2026-01-01"),
    occupant("X", "2026-01-31", "2026-03-31"),
    occupant("X", "2026-02-01", "2026-04-01"),
    occupant("X", "2026-04-30"),
  )
  with_occupants([insider]).validate()
}

test "two occupants can't share a date, even one that isn't billed" {
  second = occupant("Y", "2026-02-10")
  with_occupants([second, occupant("X", "2026-01-01", "2026-02-09")]).validate()
  expect refusal_of(with_occupants([second, occupant("X", "2026-01-01", "2026-02-10")]))
    == :occupants_overlap("B", "X", "Y", second.from)
  expect refusal_of(with_occupants([occupant("X", "2026-01-01"), second]))
    == :occupants_overlap("B", "X", "Y", second.from)
}

test "occupants may share a name, and those of two apartments may share dates" {
  var building =
    with_occupants([occupant("X", "2026-01-01", "2026-01-31"), occupant("X", "2026-04-01")])
  building.apartments[0].occupants = building.apartments[1].occupants
  building.validate()
}

fn refusal_of(building: Building) -> Problem? {
  building.validate() catch problem { return problem }
  none
}

// Some days of April.
data Visit { from: Int where 1 <= it <= 30, nights: Int where 0 <= it <= 5 }

test "occupants are refused just if two share a date, and two who do are named" (
  visits: List<Visit>,
) {
  occupants = List.filled_by(visits.size, at => {
    from = samples.date("2026-04-{visits[at].from.zero_pad(2)}")
    Occupant { name: "{at}", from, to: from.plus_days(visits[at].nights), paid: 0 }
  })

  var present = Map<Date, List<Text>>()
  for each in occupants {
    for date in each.from.through(each.to else panic("everyone leaves")) {
      present.get_or_insert(date, []).push(each.name)
    }
  }

  if refusal_of(with_occupants(occupants)) is some(problem) {
    :occupants_overlap("B", first, second, date) = problem else panic("{problem}")
    expect first != second and present[date].has(first) and present[date].has(second)
  } else {
    expect present.all((_, names) => names.size == 1)
  }
}
