#!/usr/bin/env python3
# Checks the reports of many short hikes that have margins.
import random
import sys
from collections import Counter

from drawn_trips import random_trip, tight_trip
from report_rules import check_trip


def check_cold_spell(make_trip, rng):
    trip = make_trip(rng)
    usual = check_trip(trip)
    for day in trip["days"]:
        if rng.random() < 0.3:
            day["colder_c"] = rng.choice([0, 1, 10, 25])
    seen = check_trip(trip, rng.choice([0, 3, 8, 15]))
    assert seen["cooked"] >= usual["cooked"], "a margin costs no meal"
    return seen


seen = Counter()
for seed in range(int(sys.argv[1]) if len(sys.argv) > 1 else 200):
    try:
        seen += check_cold_spell(random_trip, random.Random(seed))
        if seed % 4 == 0:
            seen += check_cold_spell(tight_trip, random.Random(seed))
    except AssertionError as error:
        sys.exit(f"seed {seed}: {error}")

reasons = ["too little pressure", "loses pressure", "some of the reserve"]
warnings = ["short", "wouldn't light", "unlit spare"]
assert all(seen[f"cold: {key}"] > 0 for key in reasons + warnings), seen
