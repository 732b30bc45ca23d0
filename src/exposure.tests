import ./samples { month }
import ./units { Conductance, FloorArea }

fn home(area_m2: FloorArea, outside_w_per_k: Conductance) -> Apartment {
  Apartment { ..samples.apartment("A", [0, 0], area_m2), outside_w_per_k }
}

// April has 7,200 degree-hours, and July has none.
fn saved(apartments: [Apartment]) -> List<Kwh> {
  demands = season.demands([month("2026-04", 10), month("2026-07", 19)], samples.rules())
  heat_saved(apartments, demands)
}

test "a corner's extra loss is owed by the apartments that it shelters" {
  expect saved([home(50, 30), home(50, 10), home(50, 20)]) == [-72, 72, 0]
}

test "a larger apartment gets nothing for having more outside wall in proportion" {
  expect saved([home(100, 30), home(50, 15), home(33.33, 9.999)]) == [0, 0, 0]
}

test "a building with no outside walls, or with one apartment, has no allowances" {
  expect saved([home(50, 0), home(70, 0)]) == [0, 0]
  expect saved([home(50, 30)]) == [0]
}

test "the more exposed of two apartments is never the one that owes" (
  areas: [FloorArea; 2],
  walls: [u16; 2],
) {
  heat = saved([home(areas[0], Conductance(walls[0])), home(areas[1], Conductance(walls[1]))])
  if Int(walls[0]) * areas[1].units >= Int(walls[1]) * areas[0].units { expect heat[0] <= 0 }
}
