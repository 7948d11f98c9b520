#!/usr/bin/env python3
# Checks the reports of many short hikes, with odd packs and stops, and all of the file's fields.
from drawn_trips import hot_trip, random_trip
from harness import check_drawn, count_argument
from report_rules import check_trip

seeds = range(count_argument(200))
seen = check_drawn(random_trip, lambda trip, _: check_trip(trip), seeds)
seen += check_drawn(hot_trip, lambda trip, _: check_trip(trip), seeds[::4])

actions = ["buy", "keep", "leave", "reserve", "short", "cooked", "There's no canister to use"]
reasons = ["too little pressure", "loses pressure", "is empty", "runs out", "some of the reserve"]
warnings = ["overheats", "A new", "wouldn't light", "unlit spare"]
warmings = ["warm", "keep and warm", "can't warm"]
assert all(seen[key] > 0 for key in actions + reasons + warnings + warmings), seen
