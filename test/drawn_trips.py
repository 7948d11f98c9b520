# Draws short hikes, with odd packs and stops.
from burn_model import heat_needed_j
from harness import example


def random_meal(rng, name):
    meal = {"name": name}
    for field in rng.sample(["water_ml", "snow_to_melt_g", "snow_to_boil_g"], rng.randint(1, 2)):
        meal[field] = rng.randint(100, 900)
    ranges = {"water_c": (0, 60), "altitude_m": (0, 4000)}
    ranges |= {"temperature_c": (-20, 25), "canister_c": (5, 25)}
    for field, (low, high) in ranges.items():
        if rng.random() < 0.25:
            meal[field] = rng.randint(low, high)
    return meal


def random_trip(rng):
    trip = example()
    names = [kind["name"] for kind in trip["canisters"]]
    rng.shuffle(trip["fuels"])
    trip["canisters"][1]["blend_percent"] = {"propane": 12.5, "isobutane": 30, "butane": 57.5}
    del trip["canisters"][2]["air_warming_w_k"]
    if rng.random() < 0.5:
        del trip["stove"]["heat_to_canister_percent"]

    trip["reserve_g"] = rng.choice([0, 0, 20, 110, 300])
    trip["pack"] = []
    for _ in range(rng.randint(0, 3)):
        entry = {"canister": rng.choice(names), "reserve": rng.random() < 0.3}
        if rng.random() < 0.6:
            entry["used"] = {"gas_left_g": rng.choice([0, 5, 40, 110]), "at_c": rng.randint(-9, 25)}
        trip["pack"].append(entry)

    trip["days"] = []
    for number in range(rng.randint(1, 5)):
        day = {"altitude_m": rng.randint(-400, 4000), "temperature_c": rng.randint(-25, 25)}
        day["meals"] = [random_meal(rng, f"meal {i}") for i in range(rng.randint(0, 3))]
        if rng.random() < 0.35:
            sells = rng.sample(names, rng.randint(0, 2))
            day["resupply"] = {"name": f"Town {number}", "sells": sells}
        trip["days"].append(day)
    return trip


def trip_with_hot_stove(rng, percent):
    trip = random_trip(rng)
    kpa_at_100_c = {"propane": 4400, "isobutane": 1986, "butane": 1526}
    for fuel in trip["fuels"]:
        fuel["vapor_pressure_c_kpa"].append([100, kpa_at_100_c[fuel["name"]]])
    trip["stove"]["heat_to_canister_percent"] = percent
    return trip


def hot_trip(rng):
    """Makes a trip whose stove heats the canister, and whose canisters may start out hot."""
    trip = trip_with_hot_stove(rng, 1.5)
    for day in trip["days"]:
        for meal in day["meals"]:
            if rng.random() < 0.5:
                meal["canister_c"] = rng.uniform(45, 55)
    return trip


def frozen_trip(rng):
    """Makes a trip on which nothing lights unless it's warmed, and may then overheat."""
    trip = trip_with_hot_stove(rng, rng.uniform(2, 5))
    for day in trip["days"]:
        day["temperature_c"] = rng.randint(-40, -33)
        day["meals"] = [{"name": "dinner", "snow_to_boil_g": rng.randint(200, 2000)}]
    return trip


def tight_trip(rng):
    """Makes a trip with no shops, whose snow takes all but about a gram of the gas to spare."""
    trip = example()
    trip["pack"] = [{"canister": "winter-230"}, {"canister": "winter-110"}]
    trip["reserve_g"] = 340 - rng.uniform(0, 2)
    trip["days"] = []
    for _ in range(rng.randint(1, 5)):
        day = {"altitude_m": rng.randint(1000, 4000), "temperature_c": rng.randint(-8, 0)}
        meal = {"name": "dinner", "snow_to_melt_g": rng.randint(300, 1500)}
        trip["reserve_g"] -= heat_needed_j(day | meal) / (0.55 * 45_900)
        trip["days"].append(day | {"meals": [meal]})
    return trip
