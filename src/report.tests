// These keep their own copy of the report's wording, so that a change to it fails a test.
import ./building { Apartment, Building }
import ./outcomes { divide_ordinary }
import ./samples
import ./sketches

const meter_note =
  "its meter was read in too little of the season, so its gaps follow the building's use."

const sensor_note =
  "its temperature was read in too little of the season, so its Neighbors amount is unreliable."

const early_cap_line = "The cap cut an adjustment before the minimum was applied, so some shares differ from those with no cap."

const last_line =
  "When a limit is reached, other adjustments may change too, so that the bill adds up."

fn report_of(building: Building) -> Text { text(billing.divide(building)) }

fn notes_of(building: Building) -> Text { notes(billing.divide(building)) }

fn with_sign<D: Decimal>(amount: D) -> Text {
  (if amount.units > 0 { "+" } else { "" }) + amount.text()
}

// The summary and the tables.

test "a bill with no metered heat says so" {
  var building = samples.pair()
  building.apartments[0].heat_kwh = [0]
  expect report_of(building)
    .starts_with("No heat was metered, so the bill of 1000.00 goes by floor")
}

test "a bill with no heating months doesn't say that temperatures were measured" {
  var building = samples.pair()
  building.months = [samples.month("2026-07", 19)]
  for edit apartment in building.apartments { apartment.indoor_c = [none] }

  expect report_of(building).lines().last()
    == "A     B   0.000  no heating months, so nothing is transferred"
}

test "the occupants' table comes after the first one, and nothing else changes" {
  occupants = """
    Apartment  Occupant  Days  Metered share  Adjustment  Final share    Paid  Balance
    1 East     Lease 2     45         107.19       -6.29       100.90  120.00   -19.10
    1 East     Lease 3     50         143.34      -11.64       131.70  130.00    +1.70
    1 East     (vacant)    25          70.96       -5.24        65.72    0.00   +65.72
    """
  next_table = "Apartment  Metered kWh"
  expect report_of(samples.example_with_leases())
    == report_of(samples.example()).replace(next_table, "{occupants}\n\n{next_table}")
}

// Returns the words of each row of the table that has this heading, or no rows if there's no such
// table.
fn rows_under(heading: Str, report: Str) -> List<List<Text>> {
  var rows = List<List<Text>>(), is_inside = false
  for line in report.lines() {
    if is_inside and line.is_empty() { break }
    if is_inside { rows.push(line.words().map(word => "{word}")) }
    if line.contains(heading) { is_inside = true }
  }

  rows
}

test "the report's tables have every figure of the statement, each in its place" (seed: u64) {
  statement = divide_ordinary(sketches.ordinary(seed)) else return
  report = text(statement)

  var shares: List<List<Text>> = statement.households.map(home => [
    home.name,
    "{home.metered_share}",
    with_sign(home.for_neighbors),
    with_sign(home.for_exposure),
    with_sign(home.for_limits),
    with_sign(home.adjustment),
    "{home.final_share}",
  ])
  shares.push(["Total", "{statement.bill}", "0.00", "0.00", "0.00", "0.00", "{statement.bill}"])
  expect rows_under("Final share", report) == shares

  heat: List<List<Text>> = statement.households.map(home => [
    home.name,
    "{home.metered_kwh}",
    with_sign(home.drawn_kwh),
    with_sign(home.sheltered_kwh),
  ])
  expect rows_under("Saved by shelter", report) == heat

  walls: List<List<Text>> = statement.transfers.map(each => [
    each.from,
    each.to,
    "{each.kwh}",
    match each.basis {
      :measured => "measured"
      :estimated => "partly"
      :unknown => "unknown,"
      :no_heating_months => "no"
    },
  ])
  expect rows_under("Temperatures", report).map(row => copy row[..4]) == walls
}

test "the occupants' table has a row for each occupant, with each figure in its place" (seed: u64) {
  building = sketches.with_occupants(sketches.ordinary(seed), seed)
  statement = divide_ordinary(building) else return
  rows: List<List<Text>> = statement.households.flat_map(home => home.occupants.map(each => [
    home.name,
    each.name else "(vacant)",
    "{each.days}",
    "{each.metered_share}",
    with_sign(each.adjustment),
    "{each.final_share}",
    "{each.paid}",
    with_sign(each.balance),
  ]))
  expect rows_under("Balance", text(statement)) == rows
}

// Notes on readings.

test "a bill with no estimates and no limits reached has no notes" {
  expect notes_of(samples.pair()) == ""
}

test "estimated readings and temperatures are pointed out" {
  var building = samples.pair()
  building.months.push(samples.month("2026-11"))
  for edit apartment in building.apartments {
    apartment.heat_kwh.push(none)
    apartment.indoor_c.push(none)
  }

  expect report_of(building).contains("A: no meter reading for 2026-11, estimated at 700.000 kWh.")
  expect report_of(building).contains("A     B   288.000  partly estimated")

  building.apartments[1].indoor_c = [none, none]
  expect report_of(building).contains("0.000  unknown, so nothing is transferred")
}

test "a poorly read meter or sensor has a note, before the household's others" {
  var building = samples.example()
  building.apartments[3].heat_kwh = [0, none, none, none]
  expect notes_of(building).lines() == [
    "1 Middle: an adjustment of +133.15 would exceed the cap of 120.00.",
    "1 East: no meter reading for 2026-01, estimated at 385.270 kWh.",
    "Top: {meter_note}",
    "Top: no meter reading for 2025-12, estimated at 479.342 kWh.",
    "Top: no meter reading for 2026-01, estimated at 530.884 kWh.",
    "Top: no meter reading for 2026-02, estimated at 439.937 kWh.",
    last_line,
  ]

  building = samples.example()
  building.apartments[1].indoor_c = [21, none, none, none]
  expect notes_of(building).lines() == [
    "1 Middle: {sensor_note}",
    "1 East: no meter reading for 2026-01, estimated at 385.270 kWh.",
  ]
}

// Notes on the credit limit and the cap.

test "a credit that stops at what was paid for heat is explained" {
  var building = samples.pair()
  building.apartments[0].heat_kwh = [10]
  building.apartments[1].heat_kwh = [690]
  expect notes_of(building).lines()
    == ["A: a credit of 144.00 would exceed the 10.00 that it paid for heat.", last_line]
}

test "the cap is only mentioned if what's left after a credit has stopped is still over it" {
  var building = samples.pair()
  building.apartments[0].heat_kwh = [10]
  building.apartments[1].heat_kwh = [690]
  building.rules.cap = :amount(10)
  expect not report_of(building).contains("the cap of")

  building.rules.cap = :amount(5)
  expect notes_of(building).lines() == [
    "A: a credit of 144.00 would exceed the 10.00 that it paid for heat.",
    "A: an adjustment of -10.00 would exceed the cap of 5.00.",
    "B: an adjustment of +10.00 would exceed the cap of 5.00.",
    last_line,
  ]
}

test "a household that's exactly at a limit isn't told that it's over" {
  var building = samples.pair()
  building.rules.cap = :amount(144)
  expect notes_of(building) == ""

  building.rules.cap = :amount(500)
  building.apartments[0].heat_kwh = [144]
  building.apartments[1].heat_kwh = [556]
  expect notes_of(building) == ""
}

test "an occupant who's over the cap has a note, after their apartment's own" {
  var building = samples.example_with_late_lease()
  building.rules.cap = :amount(50)
  expect notes_of(building).lines().filter(line => line.starts_with("1 Middle")) == [
    "1 Middle: {sensor_note}",
    "1 Middle: an adjustment of +90.92 would exceed the cap of 50.00.",
    "1 Middle: its share came out 90.92 under the minimum of 162.20.",
    "1 Middle: the limits leave its share 40.92 under the minimum of 162.20.",
    "1 Middle, (vacant): an adjustment of +71.05 would exceed the cap of 50.00.",
  ]
}

test "an occupant's note brings on the last line, though no apartment is over the cap" {
  var building = samples.example()
  building.rules.cap = :amount(50)
  building.apartments[1].heat_kwh = [400, 500, 0, 0]
  building.apartments[1].indoor_c = [22, 22, 19.2, 19.4]
  building.apartments[1].occupants = [samples.occupant("Lease 7", "2025-11-01", "2025-12-31")]

  statement = billing.divide(building)
  expect statement.households[1].occupants.map(each => each.final_share) == [167.33, 84.18]
  expect notes(statement).lines() == [
    "1 Middle, (vacant): an adjustment of +53.50 would exceed the cap of 50.00.",
    "1 East: no meter reading for 2026-01, estimated at 385.270 kWh.",
    last_line,
  ]

  building.rules.cap = :amount(53.50)
  expect notes_of(building).lines()
    == ["1 East: no meter reading for 2026-01, estimated at 385.270 kWh."]
}

test "a lease that's listed as two can leave no occupant with a note on the cap" {
  lines = notes_of(samples.example_with_capped_leases(samples.renewed_lease())).lines()
  expect not lines.any(line => line.starts_with("1 Middle, "))
}

test "a cap that only cut an adjustment before the minimum has a line, after all the notes" {
  var building = samples.four_using([50, 100, 55, 195])
  building.rules.cap = :amount(12)
  samples.draw_heat(edit building, to: 1, from: 2)

  statement = billing.divide(building)
  expect statement.households.map(home => home.final_share) == [50, 109.90, 50, 190.10]
  expect notes(statement).lines()
    == ["C: its share came out 7.00 under the minimum of 50.00.", early_cap_line, last_line]
}

fn all_final_shares(statement: Statement) -> List<Text> {
  statement.households.map(
    home => "{home.final_share} {home.occupants.map(each => each.final_share)}"
  )
}

test "the report names the cap if anyone would pay another amount with no cap" (
  seed: u64,
  more: u64,
) {
  for given in [sketches.with_minimum(seed, more), sketches.small(seed)] {
    var building = sketches.with_occupants(given, more)
    statement = divide_ordinary(building) else continue
    building.rules.cap = :amount(1_000_000_000_000)
    free = billing.divide(building)

    expect not text(free).contains(" cap ")
    if all_final_shares(statement) != all_final_shares(free) {
      expect text(statement).contains(" cap ")
    }
  }
}

// Notes on the minimum.

test "a shortfall has a note, after the household's others" {
  var building = samples.example_with_minimum()
  expect notes_of(building).lines() == [
    "1 Middle: {sensor_note}",
    "1 Middle: its share came out 57.19 under the minimum of 162.20.",
    "1 East: no meter reading for 2026-01, estimated at 385.270 kWh.",
    last_line,
  ]

  building.rules.cap = :amount(50)
  expect notes_of(building).lines().filter(line => line.starts_with("1 Middle")) == [
    "1 Middle: {sensor_note}",
    "1 Middle: an adjustment of +92.68 would exceed the cap of 50.00.",
    "1 Middle: its share came out 57.19 under the minimum of 162.20.",
    "1 Middle: the limits leave its share 42.68 under the minimum of 162.20.",
  ]
}

test "a household that's just at its minimum has no note" {
  expect notes_of(samples.four_using([20, 50, 130, 200])).lines()
    == ["A: its share came out 30.00 under the minimum of 50.00.", last_line]
}

test "a household that's raised in full isn't told that it's left under" {
  var building = samples.example_with_minimum()
  building.apartments[1].occupants = [samples.occupant("Lease 7", "2025-11-01", "2025-12-31", 50)]
  expect not report_of(building).contains("the limits leave")
}

test "a household whose raise fell short is told how far under it's left" {
  var building = samples.example()
  building.rules.minimum_percent = 90
  statement = billing.divide(building)
  expect statement.households.map(home => home.final_share) == [309.67, 189.52, 296.65, 464.16]
  expect notes(statement).lines() == [
    "1 Middle: an adjustment of +139.03 would exceed the cap of 120.00.",
    "1 Middle: its share came out 27.28 under the minimum of 208.55.",
    "1 Middle: the limits leave its share 19.03 under the minimum of 208.55.",
    "1 East: no meter reading for 2026-01, estimated at 385.270 kWh.",
    last_line,
  ]
}

test "a household that a percentage cap keeps from being raised is told how far under it's left" {
  var building = samples.example_with_minimum()
  building.rules.cap = :percent_of_metered_share(25)
  expect report_of(building).lines().filter(line => line.contains("leave"))
    == ["1 Middle: the limits leave its share 75.30 under the minimum of 162.20."]
}

// With no cap, C's minimum takes away its whole credit, so a cap can't give it one. That leaves
// only D's 15.00 for A and B to pay.
test "a household is told if the limits take it under its minimum" {
  var building = samples.four_using([40, 40, 50, 270])
  building.rules.cap = :amount(15)
  samples.draw_heat(edit building, to: 0, from: 3)
  samples.draw_heat(edit building, to: 1, from: 2)
  expect notes_of(building).lines() == [
    "A: the limits leave its share 2.50 under the minimum of 50.00.",
    "B: the limits leave its share 2.50 under the minimum of 50.00.",
    "C: its share came out 14.88 under the minimum of 50.00.",
    "D: an adjustment of -29.08 would exceed the cap of 15.00.",
    last_line,
  ]
}

test "a household is told how far under it's left, with or without a shortfall" {
  expect report_of(samples.four_with_two_cold()).lines().filter(line => line.contains("leave")) == [
    "A: the limits leave its share 32.00 under the minimum of 50.00.",
    "B: the limits leave its share 8.00 under the minimum of 50.00.",
  ]
}

test "the report says how far each final share is under its minimum, and only if it is" (
  seed: u64,
  more: u64,
) {
  for building in [sketches.with_minimum(seed, more), sketches.small(seed)] {
    statement = divide_ordinary(building) else continue
    expected: List<Text> = statement.households
      .filter(home => home.final_share < home.minimum_share)
      .map(home => {
        under = "{home.minimum_share - home.final_share} under the minimum of {home.minimum_share}"
        "{home.name}: the limits leave its share {under}."
      })

    report = text(statement)
    expect report.lines().filter(line => line.contains("leave")).map(line => "{line}") == expected
  }
}

// All of the notes together, on generated buildings.

fn expect_notes(building: Building) {
  statement = divide_ordinary(building) else return
  report = text(statement)
  var expected = List<Text>(), is_limited = false
  for home in statement.households {
    if home.meter_poorly_read { expected.push("{home.name}: {meter_note}") }
    if home.sensor_poorly_read { expected.push("{home.name}: {sensor_note}") }
    expected += home.estimates.map(
      each => "{home.name}: no meter reading for {each.month}, estimated at {each.kwh} kWh."
    )

    wanted = home.for_neighbors + home.for_exposure
    meter_part = home.metered_share - home.area_part
    if wanted < -meter_part {
      expected.push(
        "{home.name}: a credit of {-wanted} would exceed the {meter_part} that it paid for heat."
      )
    }

    if home.uncapped > home.cap or home.uncapped < -home.cap {
      expected.push(
        "{home.name}: an adjustment of {with_sign(home.uncapped)} would exceed the cap of {home.cap}."
      )
    }

    under = "under the minimum of {home.minimum_share}."
    if home.shortfall != 0 {
      expected.push("{home.name}: its share came out {home.shortfall} {under}")
    }

    if home.final_share < home.minimum_share {
      expected.push(
        "{home.name}: the limits leave its share {home.minimum_share - home.final_share} {under}"
      )
    }

    if home.for_limits != 0 { is_limited = true }
    for each in home.occupants {
      if -home.cap <= each.uncapped <= home.cap { continue }

      who = "{home.name}, {each.name else "(vacant)"}"
      expected.push(
        "{who}: an adjustment of {with_sign(each.uncapped)} would exceed the cap of {home.cap}."
      )
      is_limited = true
    }
  }

  if statement.households.all(home => -home.cap <= home.uncapped <= home.cap)
      and not statement.households.all(home => home.adjustment == home.uncapped) {
    expected.push(early_cap_line)
  }

  if is_limited { expected.push(last_line) }

  // The notes are the last section, and no table has a line that ends with a period.
  lines = report.lines().map(line => "{line}")
  (tables, last) = (lines[..lines.size - expected.size], lines[lines.size - expected.size..])
  expect last == expected
  expect not tables[1..].any(line => line.ends_with("."))
}

test "the report tells each household of thin readings, every estimate and its own limit" (
  seed: u64,
) {
  expect_notes(sketches.ordinary(seed))
}

test "the report tells each household of its shortfall too" (seed: u64, more: u64) {
  expect_notes(sketches.with_minimum(seed, more))
  expect_notes(sketches.small(seed))
}

test "the report tells each occupant who's over the cap" (seed: u64, more: u64) {
  expect_notes(sketches.with_minimum_and_occupants(seed, more))
  expect_notes(sketches.with_occupants(sketches.small(seed), more))
}

// Names.

test "a name can't add a line or send a terminal a command" {
  var building = samples.pair()
  building.walls = []
  building.apartments[1].heat_kwh = [none]
  line_count = report_of(building).lines().size

  building.apartments[1].name = "B\n\u{1b}[2J"
  expect report_of(building).lines().size == line_count
  expect not report_of(building).contains("\u{1b}")
}

test "an occupant's name can't add a line or send a terminal a command" {
  var building = samples.pair()
  building.apartments[1].occupants = []
  line_count = report_of(building).lines().size

  building.apartments[1].occupants = [samples.occupant("X\n\u{1b}[2J", "2026-01-01")]
  expect report_of(building).lines().size == line_count
  expect not report_of(building).contains("\u{1b}")
}

test "a note leaves out a name's direction mark, as the tables do" {
  var building = samples.pair()
  building.walls = []
  building.months.push(samples.month("2026-11"))
  building.apartments = [samples.apartment("דירה 1\u{200f}", [100, none])]

  expect report_of(building).lines().last()
    == "דירה 1: no meter reading for 2026-11, estimated at 100.000 kWh."
  expect not report_of(building).contains("\u{fffd}")
}

// The second household gets every kind of note: its readings are thin, and its credit is over
// both limits.
fn report_with_every_note(name: Str) -> Text {
  var building = samples.pair()
  building.rules.cap = :amount(1)
  building.months.push(samples.month("2026-11", 0))
  building.apartments = [
    Apartment { ..samples.apartment("A", [100, 200]), indoor_c: [15, 15] },
    Apartment { ..samples.apartment(name, [10, none]), indoor_c: [25, none] },
  ]
  building.apartments[1].outside_w_per_k = 200
  building.walls = [samples.wall("A", name, 1)]
  report_of(building)
}

// Whatever the first table makes of a name, the rest of the report has to make the same of it.
fn expect_one_spelling(name: Str) {
  lines = report_with_every_note("<{name}>").lines()
  (before, _) = lines[4].cut_last('>')
  shown = "{before}>"

  expected = report_with_every_note("<B>").lines().filter(line => line.starts_with("<B>: "))
  expect expected.size == 5
  expect lines.filter(line => line.starts_with("{shown}: ")).map(line => "{line}")
    == expected.map(line => shown + line.trim_prefix("<B>"))
  expect lines.count(line => line.contains(shown)) == 3 + expected.size  // There are three tables.
}

test "every note shows any name just as the tables do" (name: Text) { expect_one_spelling(name) }

test "every note shows each invisible character just as the tables do" {
  for code in 0..=0x10_ffff {
    c = Char.of(u32(code)) else continue
    if c.is_unsafe_to_print() or unicode.category(c).label == "Cf" {
      expect_one_spelling("a{c}b{c}")
    }
  }
}

test "an occupant's note shows both names just as their table does" (given: Text) {
  name = "<wider than a heading: {given}\u{200f}\n>"
  var building = samples.pair()
  building.rules.cap = :amount(1)
  building.apartments[1].name = name
  building.apartments[1].occupants = [samples.occupant(name, "2026-01-01")]
  building.walls[0].between.1 = name

  // The row begins with the name twice, with two spaces between.
  statement = billing.divide(building)
  table = occupants_table(statement.households)
  (both, _) = table.lines()[1].cut_last('>')
  shown = both.first_bytes(both.size / 2)
  expect notes(statement).lines()[2]
    == "{shown}, {shown}: an adjustment of +144.00 would exceed the cap of 1.00."
}
