#!/usr/bin/env python3
# Checks the reports of many short hikes, with odd packs and stops, and all of the file's fields.
import random
import sys
from collections import Counter

from drawn_trips import hot_trip, random_trip
from report_rules import check_trip

seen = Counter()
for seed in range(int(sys.argv[1]) if len(sys.argv) > 1 else 200):
    try:
        seen += check_trip(random_trip(random.Random(seed)))
        if seed % 4 == 0:
            seen += check_trip(hot_trip(random.Random(seed)))
    except AssertionError as error:
        sys.exit(f"seed {seed}: {error}")

actions = ["buy", "keep", "leave", "reserve", "short", "cooked", "There's no canister to use"]
reasons = ["too little pressure", "loses pressure", "is empty", "runs out", "some of the reserve"]
warnings = ["overheats", "A new", "wouldn't light", "unlit spare"]
warmings = ["warm", "keep and warm", "can't warm"]
assert all(seen[key] > 0 for key in actions + reasons + warnings + warmings), seen
