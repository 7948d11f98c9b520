#!/usr/bin/env python3
# Draws hikes on which only her own gas would light as the reserve. She could set enough of it aside
# by hand, as spares, so the program's plan should be no heavier than that one.
import math
import random
import re
import sys

from report_rules import example, run_program


def frosty_trip(rng, margin):
    """Makes weeks of frost, and a last morning that's too cold to cook on any of her gas."""
    trip = example()
    trip["reserve_g"] = rng.choice([20, 50, 150, 250])
    trip["pack"] = [{"canister": "winter-230"} for _ in range(rng.randint(3, 4))]
    meals = [{"name": "breakfast", "water_ml": 500}, {"name": "dinner", "water_ml": 700}]
    frost = {"altitude_m": 2000, "temperature_c": rng.randint(-10, -4) + margin, "meals": meals}
    trip["days"] = [dict(frost) for _ in range(rng.randint(20, 36))]
    for day in trip["days"][:: rng.choice([14, 36])]:
        day["resupply"] = {"name": "Town", "sells": ["valley-230"]}
    trip["days"].append(frost | {"temperature_c": -23, "colder_c": 0, "meals": meals[:1]})
    return trip


def with_spares(trip):
    count = math.ceil(trip["reserve_g"] / 230)
    pack = [entry | {"reserve": at < count} for at, entry in enumerate(trip["pack"])]
    return trip | {"reserve_g": 0, "pack": pack}


def gram_days(trip, margin):
    report = run_program(trip, margin).stdout
    assert report.count("NOT COOKED") == 1 and "is at risk" not in report, report
    assert "wouldn't light" not in report and "short of" not in report, report
    legs = re.findall(r"Days? (\d+)-?(\d*), from .*\n  Carry .*, weighing (\S+) g", report)
    return sum((int(to or at) - int(at) + 1) * int(g.replace(",", "")) for at, to, g in legs)


failures = []
for seed in range(int(sys.argv[1]) if len(sys.argv) > 1 else 16):
    margin = 3 if seed % 4 == 0 else 0
    trip = frosty_trip(random.Random(seed), margin)
    planned, by_hand = gram_days(trip, margin), gram_days(with_spares(trip), margin)
    if planned > by_hand:
        failures.append(f"seed {seed}: she carries {planned} gram-days, and {by_hand} would do")
sys.exit("\n".join(failures) or 0)
