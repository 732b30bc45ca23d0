// These tests run the real command on a simulated machine.
import server/scenarios { CommandResult, run_command }

const pair = """
  \{
    "bill": 1000.00,
    "rules": \{
      "area_percent": 30, "comfort_c": 20, "heating_below_c": 12,
      "neighbor_percent": 100, "exposure_percent": 100, "cap": \{"amount": 200}
    },
    "months": [\{"month": "2026-01", "outdoor_c": 0}],
    "apartments": [
      \{"name": "A", "area_m2": 50, "outside_w_per_k": 12, "heat_kwh": [500], "indoor_c": [21]},
      \{"name": "B", "area_m2": 50, "outside_w_per_k": 10, "heat_kwh": [0], "indoor_c": [19]}
    ],
    "walls": [\{"between": ["A", "B"], "w_per_k": 100}]
  }
  """

fn with_tool(scene: fn()) {
  scenarios.run(main, autostart: false, files: [("in", pair)], scene)
}

test "prints the statement of a file, or of standard input" with scenarios {
  with_tool(() => {
    expected = """
      Of the bill of 1000.00, 300.00 goes by floor area, and 700.00 pays for 500.000 kWh.

      Apartment  Metered share  Neighbors  Exposure  Limits  Adjustment  Final share
      A                 850.00    -208.32    -20.83  +29.15     -200.00       650.00
      B                 150.00    +208.32    +20.83  -29.15     +200.00       350.00
      Total            1000.00       0.00      0.00    0.00        0.00      1000.00

      Apartment  Metered kWh  From neighbors  Saved by shelter
      A              500.000        -148.800           -14.880
      B                0.000        +148.800           +14.880

      From  To      kWh  Temperatures
      A     B   148.800  measured

      A: an adjustment of -229.15 would exceed the cap of 200.00.
      B: an adjustment of +229.15 would exceed the cap of 200.00.
      When a limit is reached, other adjustments may shrink too, so that the bill adds up.

      """
    expect run_command("in") == CommandResult { stdout: expected }
    expect run_command("", input: pair) == CommandResult { stdout: expected }
  })
}
