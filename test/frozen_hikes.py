#!/usr/bin/env python3
# Checks the advice on warming, on short hikes whose stove can overheat a warmed canister.
import random
import sys
from collections import Counter

from drawn_trips import frozen_trip
from report_rules import check_trip

seen = Counter()
for seed in range(0, int(sys.argv[1]) if len(sys.argv) > 1 else 200, 4):
    try:
        seen += check_trip(frozen_trip(random.Random(seed)))
    except AssertionError as error:
        sys.exit(f"seed {seed}: {error}")

assert all(seen[key] > 0 for key in ["warm", "keep and warm", "too hot to warm"]), seen
