import ./building { Building }
import ./samples

fn report_of(building: Building) -> Text { text(billing.divide(building)) }

test "a bill with no estimates and no limits reached has no notes" {
  expect notes(billing.divide(samples.pair())) == ""
}

test "estimated readings and temperatures are pointed out" {
  var building = samples.pair()
  building.months.push(samples.month("2026-11"))
  for edit apartment in building.apartments {
    apartment.heat_kwh.push(none)
    apartment.indoor_c.push(none)
  }

  expect report_of(building).contains("A: no meter reading for 2026-11, estimated at 700.000 kWh.")
  expect report_of(building).contains("A     B   288.000  partly estimated")

  building.apartments[1].indoor_c = [none, none]
  expect report_of(building).contains("0.000  unknown, so nothing is transferred")
}

test "a credit that stops at what was paid for heat is explained" {
  var building = samples.pair()
  building.apartments[0].heat_kwh = [10]
  building.apartments[1].heat_kwh = [690]
  expect notes(billing.divide(building)).lines() == [
    "A: a credit of 144.00 would exceed the 10.00 that it paid for heat.",
    "When a limit is reached, other adjustments may shrink too, so that the bill adds up.",
  ]
}

test "a bill with no metered heat says so" {
  var building = samples.pair()
  building.apartments[0].heat_kwh = [0]
  expect report_of(building)
    .starts_with("No heat was metered, so the bill of 1000.00 goes by floor")
}

test "a name can't add a line or send a terminal a command" {
  var building = samples.pair()
  building.walls = []
  building.apartments[1].heat_kwh = [none]
  line_count = report_of(building).lines().size

  building.apartments[1].name = "B\n\u{1b}[2J"
  expect report_of(building).lines().size == line_count
  expect not report_of(building).contains("\u{1b}")
}
