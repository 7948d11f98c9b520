#!/usr/bin/env python3
# Plans a six-month hike with the built program, and checks the rules against the printed report.
import json
import math
import os
import random
import re
import subprocess
import sys
from pathlib import Path

day_count = int(sys.argv[1]) if len(sys.argv) > 1 else 180
trip = json.loads((Path(__file__).parent / "../examples/high-route.json").read_text())
capacity = {kind["name"]: kind["gas_g"] for kind in trip["canisters"]}
rng = random.Random(1)

trip["days"] = []
for index in range(day_count):
    celsius = round(8 + 10 * math.sin(index / 15) + rng.uniform(-4, 4))
    breakfast = {"name": "breakfast", "water_ml": 450, "temperature_c": celsius - 7}
    lunch = {"name": "lunch", "water_ml": 300}
    dinner = {"name": "dinner", "water_ml" if celsius > 0 else "snow_to_boil_g": 700}
    day = {"altitude_m": rng.randrange(1500, 3500), "temperature_c": celsius}
    day["meals"] = [breakfast, lunch, dinner]
    if index % 6 == 0:
        sells = list(capacity) if index % 12 == 0 else ["valley-230"]
        day["resupply"] = {"name": f"Town {index}", "sells": sells}
    trip["days"].append(day)

Path("trip.json").write_text(json.dumps(trip))
report = subprocess.check_output([os.environ["PROGRAM"], "trip.json"], encoding="utf-8")
summary, *legs = report.split("\nDays ")
assert summary.startswith(f"This plan cooks {3 * day_count:,} of {3 * day_count:,} meals"), summary
assert len(legs) == day_count // 6

gas = {"1": 120.0}
for leg, day in zip(legs, trip["days"][::6]):
    for action, number, kind, grams in re.findall(r"(buy|keep|leave) +#(\d+) (\S+) +(\S+) g", leg):
        if action == "buy":
            assert kind in day["resupply"]["sells"] and number not in gas, leg
            gas[number] = capacity[kind]
        assert gas[number] == float(grams), leg
        if action == "leave":
            del gas[number]

    meals = re.findall(r"#(\d+) \S+ +(\S+) g .* (\d+) kPa", leg)
    assert len(meals) == 18, leg
    for number, grams, kpa in meals:
        assert int(kpa) >= trip["stove"]["min_kpa"], leg
        gas[number] -= float(grams)

    left = {number: float(grams) for number, grams in re.findall(r"\n +#(\d+) \S+ +(\S+) g", leg)}
    assert left.keys() == gas.keys(), leg

    # Each printed amount is rounded to a tenth of a gram.
    assert all(abs(left[number] - gas[number]) <= 0.05 * (len(meals) + 2) for number in gas), leg
    assert sum(left.values()) >= trip["reserve_g"] - 0.05 * len(left), leg
    gas = left
