#!/usr/bin/env python3
"""Runs the built program on a very large building, and on the largest numbers that it accepts."""
import json
import os
import random
import subprocess
from datetime import date, timedelta
from decimal import Decimal


def months(first_year, count, outdoor):
    return [
        {"month": f"{first_year + at // 12:04}-{at % 12 + 1:02}", "outdoor_c": outdoor()}
        for at in range(count)
    ]


def divide(building):
    """Returns the statement, after checking the spec's rules in what the program printed."""
    source = json.dumps(building).encode()
    command = [os.environ["PROGRAM"]]
    subprocess.run(command, input=source, stdout=subprocess.DEVNULL, check=True)
    printed = subprocess.check_output(command + ["--json"], input=source)
    statement = json.loads(printed, parse_float=Decimal)

    households = statement["households"]
    assert len(households) == len(building["apartments"])
    assert sum(home["final_share"] for home in households) == building["bill"]
    assert sum(home["drawn_kwh"] for home in households) == 0
    for home in households:
        assert abs(home["final_share"] - home["metered_share"]) <= building["rules"]["cap"]["amount"]
        assert home["final_share"] >= home["area_part"]
        assert min(home["uncapped"], 0) <= home["adjustment"] <= max(home["uncapped"], 0)
        if home["occupants"]:
            check_occupants(home)
    return statement


def check_occupants(home):
    assert sum(each["final_share"] for each in home["occupants"]) == home["final_share"]
    for each in home["occupants"]:
        assert each["final_share"] >= each["area_part"]
        assert abs(each["adjustment"]) <= home["cap"]
        assert min(each["uncapped"], 0) <= each["adjustment"] <= max(each["uncapped"], 0)


def large_building(count=10_000, month_count=120):
    rng = random.Random(1)

    def readings(low, high):
        return [None if rng.random() < 0.05 else rng.randint(low, high) for _ in range(month_count)]

    return {
        "bill": 50_000_000,
        "rules": {"area_percent": 30, "comfort_c": 20, "heating_below_c": 12,
                  "neighbor_percent": 100, "exposure_percent": 50, "cap": {"amount": 500}},
        "months": months(2017, month_count, lambda: rng.randint(-5, 20)),
        "apartments": [
            {"name": f"{at}", "area_m2": rng.randint(30, 150), "outside_w_per_k": rng.randint(5, 50),
             "heat_kwh": readings(0, 600), "indoor_c": readings(17, 23)}
            for at in range(count)
        ],
        "walls": [
            {"between": [f"{at}", f"{at + step}"], "w_per_k": rng.randint(10, 80)}
            for step in (1, 10, 100) for at in range(count - step)
        ],
    }


def extreme_building(shared_w_per_k, outside_w_per_k):
    """Every month from the year 0 to 9999, with the widest differences in temperature and area."""
    count = 120_000
    return {
        "bill": 10**12,
        "rules": {"area_percent": 0, "comfort_c": 100, "heating_below_c": 100,
                  "neighbor_percent": 100, "exposure_percent": 100, "cap": {"amount": 10**12}},
        "months": months(0, count, lambda: -100),
        "apartments": [
            {"name": "hot", "area_m2": 0.01, "outside_w_per_k": outside_w_per_k,
             "heat_kwh": [10**6] * count, "indoor_c": [100] * count},
            # December is a long month, so its estimate needs some room under the largest reading.
            {"name": "cold", "area_m2": 10**6, "outside_w_per_k": 0,
             "heat_kwh": [980_000] * (count - 1) + [None], "indoor_c": [-100] * (count - 1) + [None]},
        ],
        "walls": [{"between": ["hot", "cold"], "w_per_k": shared_w_per_k}],
    }


def with_dead_meter(building):
    """Kills the cold meter, and adds so many readings that estimating it takes over 128 bits."""
    cold = building["apartments"][1]
    building["apartments"] += [{**cold, "name": f"cold {at}"} for at in range(8)]
    cold["heat_kwh"] = [None] * len(cold["heat_kwh"])
    return building


def with_leases(building, start, count, days, gap):
    """Gives every apartment a run of leases of so many days, with a gap after each, latest first."""
    arrivals = [start + timedelta(at * (days + gap)) for at in reversed(range(count))]
    leases = [{"name": "Lease", "from": f"{day}", "to": f"{day + timedelta(days - 1)}", "paid": 10**12}
              for day in arrivals]
    for apartment in building["apartments"]:
        apartment["occupants"] = leases
    return building


def with_minimum(building, percent):
    building["rules"]["minimum_percent"] = percent
    return building


def cold_household(building):
    return divide(building)["households"][1]


assert any(home["for_limits"] != 0 for home in divide(large_building())["households"])

hours = 3_652_425 * 24
assert cold_household(extreme_building(10**7, 0))["drawn_kwh"] == 10**7 * 200 * hours // 1000
assert cold_household(extreme_building(0, 10**7))["adjustment"] > 0

dead = cold_household(with_dead_meter(extreme_building(10**7, 0)))
assert dead["meter_poorly_read"] and dead["metered_kwh"] == 0 and len(dead["estimates"]) == 120_000

leased = divide(with_leases(large_building(), date(2017, 1, 1), count=5, days=700, gap=20))
for home in leased["households"]:
    assert [each["days"] for each in home["occupants"]] == [700] * 5 + [152]

# The heat that these two had, with its percentages unrounded, takes more than 64 bits.
tenant, vacancy = cold_household(
    with_leases(extreme_building(10**7, 0), date(1, 1, 1), count=1, days=730_485, gap=0)
)["occupants"]
assert tenant["drawn_kwh"] * 5 == 10**7 * 200 * hours // 1000 == vacancy["drawn_kwh"] * 5 / 4

# This would take minutes if each occupant were compared with every other, or with every month.
crowded = with_leases(extreme_building(0, 10**7), date(1, 1, 1), count=100_000, days=30, gap=6)
assert [each["days"] for each in cold_household(crowded)["occupants"]] == [30] * 100_000 + [652_425]

homes = divide(with_minimum(large_building(), 80))["households"]
assert sum(home["minimum_share"] for home in homes) == 40_000_000
assert sum(home["shortfall"] > 0 for home in homes) > 1000

# Nearly the whole of the largest bill is raised here, and then split among occupants.
unheated = with_minimum(extreme_building(0, 0), 100)
unheated["apartments"][1]["heat_kwh"] = [0] * 120_000
raised = cold_household(with_leases(unheated, date(1, 1, 1), count=1, days=730_485, gap=0))
assert raised["shortfall"] == raised["final_share"] == Decimal("999999990000.00")

# The same raise among 100,000 occupants, and then with a cap that gives each of them a note.
with_leases(unheated, date(1, 1, 1), count=100_000, days=30, gap=6)
raised = cold_household(unheated)
for each in raised["occupants"]:
    assert abs(each["final_share"] - raised["minimum_share"] * each["days"] / 3_652_425) < Decimal("0.01")
unheated["rules"]["cap"]["amount"] = 1
assert all(each["uncapped"] > 1 for each in cold_household(unheated)["occupants"])

# No meter moved here, and every other one is poorly read.
idle = large_building()
for at, apartment in enumerate(idle["apartments"]):
    apartment["heat_kwh"] = [0] + [None if at % 2 else 0] * 119
assert all(home["metered_kwh"] == home["adjustment"] == 0 for home in divide(idle)["households"])
