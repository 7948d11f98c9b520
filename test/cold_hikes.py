#!/usr/bin/env python3
# Plans hikes with weeks of frost and only butane on sale, where the search has to drop many drafts.
# Aiming for a reserve that lights would cost a meal on each of them.
import random

from report_rules import check_trip, example


def cold_trip(rng):
    trip = example()
    butane = {"name": "butane-100", "gas_g": 100, "empty_g": 60, "blend_percent": {"butane": 100}}
    trip["canisters"].append(butane)
    trip["reserve_g"] = 200
    trip["pack"] = [{"canister": name} for name in ["winter-110", "valley-230"] * 2]
    trip["days"] = []
    for index in range(42):
        day = {"altitude_m": rng.randrange(3500), "temperature_c": rng.randint(-17, 3)}
        day["meals"] = [{"name": name, "water_ml": rng.randint(150, 900)} for name in ["tea", "soup"]]
        if index % 3 == 0:
            day["resupply"] = {"name": f"Hut {index}", "sells": ["butane-100"]}
        trip["days"].append(day)

    # Whatever went before, she can buy a reserve that lights for this last day.
    day = {"altitude_m": 2000, "temperature_c": -10, "meals": [{"name": "tea", "water_ml": 500}]}
    day["resupply"] = {"name": "Town", "sells": ["winter-110", "butane-100"]}
    trip["days"].append(day)
    return trip


# These are the meals that are cooked by a search that doesn't care whether the reserve lights.
for seed, cooked in [(4, 66), (9, 67)]:
    seen = check_trip(cold_trip(random.Random(seed)))
    assert seen["cooked"] >= cooked, (seed, seen)
