#!/usr/bin/env python3
# Draws hikes on which only her own gas would light as the reserve. She could set enough of it aside
# by hand, as spares, so the program's plan should be no heavier than that one.
import math
import re

from harness import check_drawn, count_argument, example, run_program


def frosty_trip(rng, margin=0):
    """Makes weeks of frost, and a last morning that's too cold to cook on any of her gas."""
    trip = example()
    trip["reserve_g"] = rng.choice([20, 50, 150, 250])
    trip["pack"] = [{"canister": "winter-230"} for _ in range(rng.randint(3, 4))]
    meals = [{"name": "breakfast", "water_ml": 500}, {"name": "dinner", "water_ml": 700}]
    frost = {"altitude_m": 2000, "temperature_c": rng.randint(-10, -4) + margin, "meals": meals}
    trip["days"] = [dict(frost) for _ in range(rng.randint(20, 36))]
    for day in trip["days"][:: rng.choice([14, 36])]:
        day["resupply"] = {"name": "Town", "sells": ["valley-230"]}
    trip["days"].append(frost | {"temperature_c": -23, "colder_c": 0, "meals": meals[:1]})
    return trip


def with_spares(trip):
    count = math.ceil(trip["reserve_g"] / 230)
    pack = [entry | {"reserve": at < count} for at, entry in enumerate(trip["pack"])]
    return trip | {"reserve_g": 0, "pack": pack}


def gram_days(trip, margin):
    report = run_program(trip, margin).stdout
    assert report.count("NOT COOKED") == 1 and "is at risk" not in report, report
    assert "wouldn't light" not in report and "short of" not in report, report
    legs = re.findall(r"Days? (\d+)-?(\d*), from .*\n  Carry .*, weighing (\S+) g", report)
    return sum((int(to or at) - int(at) + 1) * int(g.replace(",", "")) for at, to, g in legs)


def check_weight(trip, margin):
    planned, by_hand = gram_days(trip, margin), gram_days(with_spares(trip), margin)
    assert planned <= by_hand, f"she carries {planned} gram-days, and {by_hand} would do"


def frosty_trip_with_margin(rng):
    return frosty_trip(rng, margin=3)


seeds = range(count_argument(16))
check_drawn(frosty_trip, lambda trip, _: check_weight(trip, 0), [s for s in seeds if s % 4 != 0])
check_drawn(frosty_trip_with_margin, lambda trip, _: check_weight(trip, 3), seeds[::4])
