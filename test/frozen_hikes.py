#!/usr/bin/env python3
# Checks the advice on warming, on short hikes whose stove can overheat a warmed canister.
from drawn_trips import frozen_trip
from harness import check_drawn, count_argument
from report_rules import check_trip

seeds = range(0, count_argument(200), 4)
seen = check_drawn(frozen_trip, lambda trip, _: check_trip(trip), seeds)
assert all(seen[key] > 0 for key in ["warm", "keep and warm", "too hot to warm"]), seen
