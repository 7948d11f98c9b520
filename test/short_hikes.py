#!/usr/bin/env python3
# Checks the reports of many short hikes, with odd packs and stops, and all of the file's fields.
import random
import sys
from collections import Counter

from burn_model import heat_needed_j
from report_rules import check_trip, example


def random_meal(rng, name):
    meal = {"name": name}
    for field in rng.sample(["water_ml", "snow_to_melt_g", "snow_to_boil_g"], rng.randint(1, 2)):
        meal[field] = rng.randint(100, 900)
    ranges = {"water_c": (0, 60), "altitude_m": (0, 4000)}
    ranges |= {"temperature_c": (-20, 25), "canister_c": (5, 25)}
    for field, (low, high) in ranges.items():
        if rng.random() < 0.25:
            meal[field] = rng.randint(low, high)
    return meal


def random_trip(rng):
    trip = example()
    names = [kind["name"] for kind in trip["canisters"]]
    rng.shuffle(trip["fuels"])
    trip["canisters"][1]["blend_percent"] = {"propane": 12.5, "isobutane": 30, "butane": 57.5}
    del trip["canisters"][2]["air_warming_w_k"]
    if rng.random() < 0.5:
        del trip["stove"]["heat_to_canister_percent"]

    trip["reserve_g"] = rng.choice([0, 0, 20, 110, 300])
    trip["pack"] = []
    for _ in range(rng.randint(0, 3)):
        entry = {"canister": rng.choice(names), "reserve": rng.random() < 0.3}
        if rng.random() < 0.6:
            entry["used"] = {"gas_left_g": rng.choice([0, 5, 40, 110]), "at_c": rng.randint(-9, 25)}
        trip["pack"].append(entry)

    trip["days"] = []
    for number in range(rng.randint(1, 5)):
        day = {"altitude_m": rng.randint(-400, 4000), "temperature_c": rng.randint(-25, 25)}
        day["meals"] = [random_meal(rng, f"meal {i}") for i in range(rng.randint(0, 3))]
        if rng.random() < 0.35:
            sells = rng.sample(names, rng.randint(0, 2))
            day["resupply"] = {"name": f"Town {number}", "sells": sells}
        trip["days"].append(day)
    return trip


def hot_trip(rng):
    """Makes a trip whose stove heats the canister, and whose canisters may start out hot."""
    trip = random_trip(rng)
    kpa_at_100_c = {"propane": 4400, "isobutane": 1986, "butane": 1526}
    for fuel in trip["fuels"]:
        fuel["vapor_pressure_c_kpa"].append([100, kpa_at_100_c[fuel["name"]]])
    trip["stove"]["heat_to_canister_percent"] = 1.5
    for day in trip["days"]:
        for meal in day["meals"]:
            if rng.random() < 0.5:
                meal["canister_c"] = rng.uniform(45, 55)
    return trip


def tight_trip(rng):
    """Makes a trip with no shops, whose snow takes all but about a gram of the gas to spare."""
    trip = example()
    trip["pack"] = [{"canister": "winter-230"}, {"canister": "winter-110"}]
    trip["reserve_g"] = 340 - rng.uniform(0, 2)
    trip["days"] = []
    for _ in range(rng.randint(1, 5)):
        day = {"altitude_m": rng.randint(1000, 4000), "temperature_c": rng.randint(-8, 0)}
        meal = {"name": "dinner", "snow_to_melt_g": rng.randint(300, 1500)}
        trip["reserve_g"] -= heat_needed_j(day | meal) / (0.55 * 45_900)
        trip["days"].append(day | {"meals": [meal]})
    return trip


def check_cold_spell(make_trip, rng):
    trip = make_trip(rng)
    usual = check_trip(trip)
    for day in trip["days"]:
        if rng.random() < 0.3:
            day["colder_c"] = rng.choice([0, 1, 10, 25])
    seen = check_trip(trip, rng.choice([0, 3, 8, 15]))
    assert seen["cooked"] >= usual["cooked"], "a margin costs no meal"
    return seen


seen = Counter()
for seed in range(int(sys.argv[1]) if len(sys.argv) > 1 else 200):
    try:
        seen += check_trip(random_trip(random.Random(seed)))
        seen += check_cold_spell(random_trip, random.Random(seed))
        if seed % 4 == 0:
            seen += check_trip(hot_trip(random.Random(seed)))
            seen += check_cold_spell(tight_trip, random.Random(seed))
    except AssertionError as error:
        sys.exit(f"seed {seed}: {error}")

actions = ["buy", "keep", "leave", "reserve", "short", "cooked", "There's no canister to use"]
reasons = ["too little pressure", "loses pressure", "is empty", "runs out", "some of the reserve"]
warnings = ["overheats", "A new", "wouldn't light", "at risk"]
cold = [f"cold: {key}" for key in ["some of the reserve", "short", "wouldn't light"]]
assert all(seen[key] > 0 for key in actions + reasons + warnings + cold), seen
