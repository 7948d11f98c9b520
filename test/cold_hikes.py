#!/usr/bin/env python3
# Plans hikes with weeks of frost and only butane on sale, where the search has to drop many drafts.
# Aiming for a reserve that lights would cost a meal on each of them.
import random

from harness import example
from report_rules import check_trip


def trip_with_butane():
    trip = example()
    butane = {"name": "butane-100", "gas_g": 100, "empty_g": 60, "blend_percent": {"butane": 100}}
    trip["canisters"].append(butane)
    return trip


def cold_trip(rng):
    trip = trip_with_butane()
    trip["reserve_g"] = 200
    trip["pack"] = [{"canister": name} for name in ["winter-110", "valley-230"] * 2]
    trip["days"] = []
    for index in range(42):
        day = {"altitude_m": rng.randrange(3500), "temperature_c": rng.randint(-17, 3)}
        day["meals"] = [{"name": name, "water_ml": rng.randint(150, 900)} for name in ["tea", "soup"]]
        if index % 3 == 0:
            day["resupply"] = {"name": f"Hut {index}", "sells": ["butane-100"]}
        trip["days"].append(day)

    # Whatever went before, she can buy a reserve that lights for this last day.
    day = {"altitude_m": 2000, "temperature_c": -10, "meals": [{"name": "tea", "water_ml": 500}]}
    day["resupply"] = {"name": "Town", "sells": ["winter-110", "butane-100"]}
    trip["days"].append(day)
    return trip


def late_frost_trip(rng):
    """Makes a trip whose weeks of risk could use up the only gas that cooks on its last day."""
    trip = trip_with_butane()
    packed = ["winter-230", "winter-110", "winter-230", "valley-230", "winter-230", "butane-100"]
    trip["pack"] = [{"canister": name} for name in packed]
    trip["days"] = []
    for index in range(80):
        celsius = -17 if index == 79 else 25 if index < 5 else rng.choice([6, 7, 8, 9, 13, 14])
        day = {"altitude_m": 2000, "temperature_c": celsius}
        day["meals"] = [{"name": name, "water_ml": rng.randint(400, 600)} for name in ["tea", "soup"]]
        if index % 5 == 0:
            day["resupply"] = {"name": f"Hut {index}", "sells": ["butane-100"]}
        trip["days"].append(day)
    return trip


# These are the meals that are cooked by a search that doesn't care whether the reserve lights.
for seed, cooked in [(4, 66), (9, 67)]:
    seen = check_trip(cold_trip(random.Random(seed)))
    assert seen["cooked"] >= cooked, (seed, seen)
    seen = check_trip(cold_trip(random.Random(seed)), margin=3)
    assert seen["cooked"] >= cooked, (seed, seen)

# Using her own gas as she would with no margin leaves 29 meals at risk.
seen = check_trip(late_frost_trip(random.Random(6)), margin=8)
assert seen["missed"] == 0 and seen["at risk"] <= 4, seen
