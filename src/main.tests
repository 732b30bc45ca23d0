// These tests run the real command on a simulated machine.
import server/scenarios { CommandResult, run_command }

const pair = """
  \{
    "bill": 1000.00,
    "rules": \{
      "area_percent": 30, "comfort_c": 20, "heating_below_c": 12,
      "neighbor_percent": 100, "exposure_percent": 100, "cap": \{"amount": 200}
    },
    "months": [\{"month": "2026-01", "outdoor_c": 0}],
    "apartments": [
      \{"name": "A", "area_m2": 50, "outside_w_per_k": 12, "heat_kwh": [500], "indoor_c": [21]},
      \{"name": "B", "area_m2": 50, "outside_w_per_k": 10, "heat_kwh": [0], "indoor_c": [19]}
    ],
    "walls": [\{"between": ["A", "B"], "w_per_k": 100}]
  }
  """

fn with_tool(scene: fn()) {
  scenarios.run(main, autostart: false, files: [("in", pair)], scene)
}

test "prints the statement of a file, or of standard input" with scenarios {
  with_tool(() => {
    expected = """
      Apartment  Meter kWh  Metered share  Neighbors  Exposure  Limits  Adjustment  Final share
      A            500.000         850.00    -208.32    -20.83  +29.15     -200.00       650.00
      B              0.000         150.00    +208.32    +20.83  -29.15     +200.00       350.00
      Total        500.000        1000.00       0.00      0.00    0.00        0.00      1000.00

      From  To      kWh
      A     B   148.800

      """
    expect run_command("in") == CommandResult { stdout: expected }
    expect run_command("", input: pair) == CommandResult { stdout: expected }
  })
}
