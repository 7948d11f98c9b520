#!/usr/bin/env python3
# Plans a six-month hike with the built program, and checks the rules against the printed report.
import math
import random

from harness import count_argument, example
from report_rules import check_trip

day_count = count_argument(180)
trip = example()
kinds = [kind["name"] for kind in trip["canisters"]]
rng = random.Random(1)

trip["days"] = []
for index in range(day_count):
    celsius = round(8 + 10 * math.sin(index / 15) + rng.uniform(-4, 4))
    breakfast = {"name": "breakfast", "water_ml": 450, "temperature_c": celsius - 7}
    lunch = {"name": "lunch", "water_ml": 300}
    dinner = {"name": "dinner", "water_ml" if celsius > 0 else "snow_to_boil_g": 700}
    day = {"altitude_m": rng.randrange(1500, 3500), "temperature_c": celsius}
    day["meals"] = [breakfast, lunch, dinner]
    if index % 6 == 0:
        sells = kinds if index % 12 == 0 else ["valley-230"]
        day["resupply"] = {"name": f"Town {index}", "sells": sells}
    trip["days"].append(day)

seen = check_trip(trip)
assert seen["cooked"] == 3 * day_count and seen["missed"] == 0, seen
seen = check_trip(trip, margin=5)
assert seen["cooked"] == 3 * day_count and seen["at risk"] == 0, seen

# The same hike, with no shop for 12 days and some mornings that are too cold. She has a spare that
# would cook some of the meals that she misses.
trip["pack"].insert(0, {"canister": "winter-230", "reserve": True})
del trip["days"][0]["resupply"]
trip["days"][6]["resupply"]["sells"] = []
for index, day in enumerate(trip["days"]):
    if index % 10 == 1:
        day["meals"][0]["temperature_c"] = -38 if index % 20 == 1 else -24

seen = check_trip(trip)
assert seen["reserve"] == math.ceil(day_count / 6), seen
for key in ["cooked", "leave", "too little pressure", "loses pressure", "some of the reserve"]:
    assert seen[key] > 0, (key, seen)
