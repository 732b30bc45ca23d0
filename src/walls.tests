import ./samples { month, wall }
import ./units { Temperature }

fn home(name: Str, take indoor_c: List<Temperature?>) -> Apartment {
  Apartment { ..samples.apartment(name, [0, 0, 0]), indoor_c }
}

// Two heating months of 720 and 744 hours, and a summer month.
fn year() -> List<Demand> {
  season.demands([month("2026-04"), month("2026-12"), month("2026-07", 19)], samples.rules())
}

fn through(take a: List<Temperature?>, take b: List<Temperature?>) -> Transfer {
  transfers([wall("A", "B", 10)], [home("A", a), home("B", b)], year())[0]
}

test "heat goes from the warmer side, and months in opposite directions cancel" {
  expect through([21, 22, 25], [20, 20, 25])
    == Transfer { from: "A", to: "B", kwh: 22.080, basis: :measured }
  expect through([21, 18, 25], [20, 20, 25])
    == Transfer { from: "B", to: "A", kwh: 7.680, basis: :measured }
}

test "summer warmth isn't transferred, and a summer gap doesn't matter" {
  expect through([20, 20, 29], [20, 20, 22]).kwh == 0
  expect through([20, 20, 29], [20, 20, none]).basis == :measured
}

test "a gap takes the wall's mean difference" {
  expect through([21, 25, 25], [19, none, 25])
    == Transfer { from: "A", to: "B", kwh: 29.280, basis: :estimated }
}

test "a gap doesn't invent a flow between equally warm neighbors" {
  expect through([20, 23, 25], [20, none, 25]).kwh == 0
}

test "nothing is transferred if the two sides were never measured together" {
  expect through([25, none, 25], [none, 15, 20])
    == Transfer { from: "A", to: "B", kwh: 0, basis: :unknown }
}

test "it doesn't matter which side of a wall is named first" (
  a: [Temperature?; 3],
  b: [Temperature?; 3],
  conductance: Conductance,
) {
  homes = [home("A", copy a[..]), home("B", copy b[..])]
  expect heat_drawn(homes, transfers([wall("A", "B", conductance)], homes, year()))
    == heat_drawn(homes, transfers([wall("B", "A", conductance)], homes, year()))
}

test "an apartment's walls are netted, including two with the same neighbor" {
  homes = [home("A", [22, 22, 22]), home("B", [21, 21, 21]), home("C", [19, 19, 19])]
  passed = transfers([wall("A", "B", 10), wall("B", "C", 10), wall("C", "B", 5)], homes, year())
  expect heat_drawn(homes, passed) == [-14.640, -29.280, 43.920]
}
