#!/usr/bin/env python3
# Checks the reports of many short hikes that have margins.
from drawn_trips import random_trip, tight_trip
from harness import check_drawn, count_argument
from report_rules import check_trip


def check_cold_spell(trip, rng):
    usual = check_trip(trip)
    for day in trip["days"]:
        if rng.random() < 0.3:
            day["colder_c"] = rng.choice([0, 1, 10, 25])
    seen = check_trip(trip, rng.choice([0, 3, 8, 15]))
    assert seen["cooked"] >= usual["cooked"], "a margin costs no meal"
    return seen


seeds = range(count_argument(200))
seen = check_drawn(random_trip, check_cold_spell, seeds)
seen += check_drawn(tight_trip, check_cold_spell, seeds[::4])

reasons = ["too little pressure", "loses pressure", "some of the reserve"]
warnings = ["short", "wouldn't light", "unlit spare"]
assert all(seen[f"cold: {key}"] > 0 for key in reasons + warnings), seen
