// These tests run the real command on a simulated machine.
import server/scenarios { CommandResult, run_command, start_command }
import ./samples

const pair = """
  \{
    "bill": 1000.00,
    "rules": \{
      "area_percent": 30, "comfort_c": 20, "heating_below_c": 12,
      "neighbor_percent": 100, "exposure_percent": 100, "cap": \{"amount": 200}
    },
    "months": [\{"month": "2026-01", "outdoor_c": 0}],
    "apartments": [
      \{"name": "A", "area_m2": 50, "outside_w_per_k": 12, "heat_kwh": [500], "indoor_c": [21]},
      \{"name": "B", "area_m2": 50, "outside_w_per_k": 10, "heat_kwh": [0], "indoor_c": [19]}
    ],
    "walls": [\{"between": ["A", "B"], "w_per_k": 100}]
  }
  """

fn with_tool(scene: fn()) {
  scenarios.run(main, autostart: false, files: [("in", pair)], scene)
}

test "prints the statement of a file, or of standard input" with scenarios {
  with_tool(() => {
    expected = """
      Of the bill of 1000.00, 300.00 goes by floor area, and 700.00 pays for 500.000 kWh.

      Apartment  Metered share  Neighbors  Exposure  Limits  Adjustment  Final share
      A                 850.00    -208.32    -20.83  +29.15     -200.00       650.00
      B                 150.00    +208.32    +20.83  -29.15     +200.00       350.00
      Total            1000.00       0.00      0.00    0.00        0.00      1000.00

      Apartment  Metered kWh  From neighbors  Saved by shelter
      A              500.000        -148.800           -14.880
      B                0.000        +148.800           +14.880

      From  To      kWh  Temperatures
      A     B   148.800  measured

      A: an adjustment of -229.15 would exceed the cap of 200.00.
      B: an adjustment of +229.15 would exceed the cap of 200.00.
      When a limit is reached, other adjustments may change too, so that the bill adds up.

      """
    expect run_command("in") == CommandResult { stdout: expected }
    expect run_command("", input: pair) == CommandResult { stdout: expected }
  })
}

test "--json prints the library's statement" with scenarios {
  with_tool(() => {
    printed = run_command("in --json").stdout
    expect json.decode_strict<billing.Statement>(printed) == billing.divide(building.parse(pair))
    expect printed.contains(`"final_share": 650.00`)
    expect printed.contains(`"meter_poorly_read": false`)
    expect printed.contains(`"sensor_poorly_read": false`)
  })
}

// Returns the message with which the command refuses the input.
fn refusal(input: Str) -> Text {
  result = run_command("", input: input)
  expect result.exit_code == 1 and result.stdout == ""
  result.stderr.trim_prefix("shared-walls: ").trim_suffix("\n")
}

test "a mistake in the building is refused, and the message says where" with scenarios {
  with_tool(() => {
    expect refusal(pair.replace("1000.00", "-1")) == `"bill": must be 0 to 1000000000000`
    expect refusal(pair.replace("1000.00", "1000.005"))
      == `"bill": must have at most 2 digits after the point`
    expect refusal(pair.replace("[21]", "[210]"))
      == `"apartments[0].indoor_c[0]": must be -100 to 100`
    expect refusal(pair.replace("[500]", "[-5]"))
      == `"apartments[0].heat_kwh[0]": must be 0 to 1000000`
    expect refusal(pair.replace(`"area_m2": 50`, `"area_m2": 0`))
      == `"apartments[0].area_m2": must be more than 0 and at most 1000000`
    expect refusal(pair.replace(`"name": "B"`, `"name": " "`))
      == `"apartments[1].name": can't be blank`
    expect refusal(pair.replace("2026-01", "2026-13"))
      == `"months[0].month": must be a year and month, such as 2026-01`
    expect refusal(pair.replace(`"comfort_c": 20`, `"comfort_c": 10`))
      == `"rules": heating_below_c can't be above comfort_c`
    expect refusal(pair.replace(`"bill"`, `"rebate": 5, "bill"`))
      == "line 2: the name at column 3 isn't allowed here"
    expect refusal(pair.replace(`["A", "B"]`, `["A", "b"]`))
      == "a wall names b, which isn't one of the apartments"
    expect refusal(pair.replace("[19]", "[19, 19]"))
      == "indoor_c of B needs one entry for each month"
  })
}

test "a missing file or a wrong option exits with 2" with scenarios {
  with_tool(() => {
    expect run_command("x")
      == CommandResult { exit_code: 2, stderr: "shared-walls: \"x\": no such file or folder\n" }
    expect run_command("in --csv").exit_code == 2
  })
}

test "a reader that goes away ends the command with 141" with scenarios {
  with_tool(() => {
    process = start_command("in")
    process.close_output()
    expect process.wait_for_exit(1m) == 141
  })
}

fn run_on(given: building.Building, options: Str = "") -> CommandResult {
  run_command(options, input: json.encode(given))
}

test "a wall that's listed from both sides is refused, but not twice from one" with scenarios {
  with_tool(() => {
    var given = samples.example()
    given.walls.push(samples.wall("1 Middle", "1 West", 37.5))
    stderr = "shared-walls: the wall between 1 Middle and 1 West is listed from both sides: "
      + "list each wall once, and name the pair in one order if they share several\n"
    expect run_on(given) == CommandResult { exit_code: 1, stderr }

    given.walls[5] = samples.wall("1 West", "1 Middle", 37.5)
    result = run_on(given)
    expect result.exit_code == 0
    expect result.stdout.lines().filter(line => line.starts_with("1 West  1 Middle"))
      == ["1 West  1 Middle  167.078  measured", "1 West  1 Middle  164.880  measured"]
  })
}

test "the report leaves out a name's direction mark, and the JSON keeps it" with scenarios {
  with_tool(() => {
    name = "דירה 1\u{200f}"
    given = building.parse(json.encode(samples.example()).replace("1 East", name))

    printed = run_on(given).stdout
    expect printed.ends_with(
      "\n\nדירה 1: no meter reading for 2026-01, estimated at 385.270 kWh.\n"
    )
    expect not printed.contains("\u{fffd}") and not printed.contains("\u{200f}")

    homes = json.decode_strict<billing.Statement>(run_on(given, "--json").stdout).households
    expect homes[2].name == name
    expect homes.map(home => home.final_share) == [312.09, 181.27, 298.32, 468.32]
  })
}

// Returns the example's JSON, with these as Top's occupants.
fn with_top(occupants: Str) -> Text {
  top = `"name":"Top"`
  json.encode(samples.example()).replace(top, top + `, "occupants": ` + occupants)
}

const leases = """
  [
    \{"name": "Lease 5", "from": "2025-12-16", "to": null, "paid": 0},
    \{"name": "Lease 4", "from": "2025-11-01", "to": "2025-12-15", "paid": 0.00}
  ]
  """

test "a mistake in the occupants is refused, and the message says whose" with scenarios {
  with_tool(() => {
    expect run_command("", input: with_top(leases)).exit_code == 0
    expect refusal(with_top(leases.replace("2025-12-15", "2025-12-16")))
      == "the occupants Lease 4 and Lease 5 of Top are both there on 2025-12-16"

    dates = `2025-11-01", "to": "2025-12-15`
    expect refusal(with_top(leases.replace(dates, `2025-12-15", "to": "2025-12-14`)))
      == "the occupant Lease 4 of Top moves out before moving in"
    expect refusal(with_top(leases.replace(dates, `2025-01-01", "to": "2025-10-31`)))
      == "the occupant Lease 4 of Top has no day in the bill's months"
    expect refusal(with_top(leases.replace("2025-12-15", "2025-11-31")))
      == `"apartments[3].occupants[1].to": must be a date, such as 2026-01-02`
    expect refusal(with_top(leases.replace("Lease 4", " ")))
      == `"apartments[3].occupants[1].name": can't be blank`
    expect refusal(with_top(leases.replace("0.00", each("-0.01", "1000000000000.01"))))
      == `"apartments[3].occupants[1].paid": must be 0 to 1000000000000`
  })
}

test "of several occupants who share dates, the first two to do so are named" with scenarios {
  with_tool(() => {
    var given = samples.example()
    given.apartments[3].occupants = [
      samples.occupant("Lease 6", "2026-02-01"),
      samples.occupant("Lease 5", "2025-12-10", "2026-02-10"),
      samples.occupant("Lease 4", "2025-11-01", "2025-12-15"),
    ]
    stderr = "shared-walls: the occupants Lease 4 and Lease 5 of Top are both there on 2025-12-10\n"
    expect run_on(given) == CommandResult { exit_code: 1, stderr }
  })
}

test "names that differ in case or spacing are kept apart, and `to` may be left out"
    with scenarios {
  with_tool(() => {
    first = `"name":"1 West"`
    lease = `, "occupants": [{"name": "Lease 1", "from": "2019-05-01", "paid": 350.00}]`
    source = json.encode(samples.example())
      .replace(first, first + lease)
      .replace("1 East", "1 West ")
      .replace("Top", "1 west")

    printed = run_command("--json", input: source).stdout
    homes = json.decode_strict<billing.Statement>(printed).households
    expect homes.map(home => home.name) == ["1 West", "1 Middle", "1 West ", "1 west"]
    expect homes.map(home => home.final_share) == [312.09, 181.27, 298.32, 468.32]
    expect homes[0].occupants.map(each => (each.name, each.days, each.balance))
      == [("Lease 1", 120, -37.91)]
  })
}

test "--json has every household's occupants, and null for the vacancy's name" with scenarios {
  with_tool(() => {
    printed = run_on(samples.example_with_leases(), "--json").stdout
    homes = json.parse(printed).at("households").items().map(home => home.at("occupants"))
    expect homes.map(occupants => occupants.items().count()) == [0, 0, 3, 0]
    expect printed.words()
      .list()
      .join("")
      .contains(
        `{"name":null,"days":25,"metered_kwh":297.659,"drawn_kwh":-33.922,"sheltered_kwh":8.261,`
          + `"area_part":18.56,"metered_share":70.96,"uncapped":-5.24,"adjustment":-5.24,`
          + `"final_share":65.72,"paid":0.00,"balance":65.72}`
      )
  })
}

test "an empty list of occupants is a vacancy, and null is like no list" with scenarios {
  with_tool(() => {
    expect run_command("", input: with_top("[]")).stdout.contains("\nTop        (vacant)   120  ")
    expect run_command("", input: with_top("null")) == run_on(samples.example())
  })
}

// Runs the command on the example, with this as its minimum_percent.
fn run_with_minimum(percent: Str, options: Str = "") -> CommandResult {
  cap = `"cap":`
  source = json.encode(samples.example()).replace(cap, `"minimum_percent": ` + "{percent}, {cap}")
  run_command(options, input: source)
}

// Returns one field of every household, as the JSON has it.
fn column(printed: Str, field: Str) -> List<Text> {
  printed.lines()
    .filter_map(line => line.trim().strip_prefix("\"{field}\": "))
    .map(value => "{value.trim_suffix(",")}")
}

test "a minimum that nobody is under is in the JSON, and leaves the report as it is"
    with scenarios {
  with_tool(() => {
    expect column(run_with_minimum("70", "--json").stdout, "minimum_share")
      == ["207.83", "162.20", "207.83", "304.14"]
    expect run_with_minimum("70") == run_on(samples.example())
  })
}

test "--json has each household's shortfall" with scenarios {
  with_tool(() => {
    expect column(run_with_minimum("80", "--json").stdout, "shortfall")
      == ["0.00", "4.11", "0.00", "0.00"]
  })
}

test "a minimum of 0 or null is like none" with scenarios {
  with_tool(() => {
    printed = run_on(samples.example(), "--json").stdout
    expect column(printed, "final_share") == ["312.09", "181.27", "298.32", "468.32"]
    expect column(printed, "minimum_share") == ["0.00", "0.00", "0.00", "0.00"]
    expect column(printed, "shortfall") == ["0.00", "0.00", "0.00", "0.00"]
    expect run_with_minimum(each("0", "null"), "--json") == CommandResult { stdout: printed }
  })
}

test "a minimum that isn't a percentage is refused, and the message names the field"
    with scenarios {
  with_tool(() => {
    field = `shared-walls: "rules.minimum_percent"`
    expect run_with_minimum(each("100.01", "-1"))
      == CommandResult { exit_code: 1, stderr: "{field}: must be 0 to 100\n" }
    expect run_with_minimum("70.001") == CommandResult {
      exit_code: 1,
      stderr: "{field}: must have at most 2 digits after the point\n",
    }
  })
}
