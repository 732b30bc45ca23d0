import ./samples

test "a building needs months and apartments" {
  expect Building { ..samples.pair(), months: [] }.validate() fails :no_months
  expect Building { ..samples.pair(), apartments: [] }.validate() fails :no_apartments
}

test "a month can't be listed twice" {
  var building = samples.pair()
  building.months.push(samples.month("2026-04"))
  expect building.validate() fails :repeated_month(_)
}

test "an apartment can't be listed twice" {
  var building = samples.pair()
  building.apartments[1].name = "A"
  expect building.validate() fails :repeated_apartment("A")
}

test "readings have to line up with the months" {
  var building = samples.pair()
  building.apartments[1].heat_kwh.push(1)
  expect building.validate() fails :wrong_reading_count("B", "heat_kwh")

  building.apartments[0].indoor_c = []
  expect building.validate() fails :wrong_reading_count("A", "indoor_c")
}

fn with_walls(take walls: List<Wall>) -> Building { Building { ..samples.pair(), walls } }

test "a wall joins two different apartments of the building" {
  expect with_walls([samples.wall("C", "A", 1)]).validate() fails :unknown_apartment("C")
  expect with_walls([samples.wall("A", "C", 1)]).validate() fails :unknown_apartment("C")
  expect with_walls([samples.wall("A", "A", 1)]).validate() fails :wall_to_itself("A")
}

test "a wall can't be listed from both sides, whatever its W/K" {
  w_per_k: Conductance = each(0, 37.5, 100, 10_000_000)
  expect with_walls([samples.wall("A", "B", 100), samples.wall("B", "A", w_per_k)])
    .validate() fails :wall_from_both_sides("B", "A")
}

data Sides { first: Int where 0 <= it < 4, step: Int where 1 <= it < 4 }

test "the first wall that reverses an earlier one is refused, and no other" (sides: List<Sides>) {
  var building = with_walls([])
  building.apartments = ["0", "1", "2", "3"].map(name => samples.apartment(name, [0]))
  building.walls = sides.map(it => samples.wall("{it.first}", "{(it.first + it.step) % 4}", 1))

  for at, wall in building.walls {
    (first, second) = wall.between
    if building.walls[..at].any(earlier => earlier.between == (second, first)) {
      building.validate() catch problem {
        expect problem == :wall_from_both_sides(first, second)
        return
      }

      panic("the building was accepted")
    }
  }

  building.validate()
}

test "the walls' total conductance is limited" {
  largest = samples.wall("A", "B", 10_000_000)
  with_walls([largest]).validate()
  expect with_walls([largest, samples.wall("A", "B", 0.000001)])
    .validate() fails :too_much_conductance

  var building = with_walls([largest])
  building.apartments[0].outside_w_per_k = 0.000001
  expect building.validate() fails :too_much_conductance
}
