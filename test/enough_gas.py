#!/usr/bin/env python3
# Draws hikes backward from a plan that cooks every meal, so the program has no excuse to miss one.
# Each canister has its own weather, and is given meals there until it can cook no more.
from functools import cache

from burn_model import Model
from harness import check_drawn, count_argument, example, run_program
from pack_model import model_kpa

# These are the temperatures between which each kind is near its limit.
frosts = {
    "winter-110": (-12, -4),
    "winter-230": (-16, -6),
    "iso-230": (-6, 2),
    "valley-230": (-8, 4),
    "butane-220": (7, 12),
}
warm_c = 15


def gear():
    trip = example()
    shell = {"empty_g": 150, "air_warming_w_k": 0.45}
    trip["canisters"] += [
        {"name": "iso-230", "gas_g": 230, **shell, "blend_percent": {"isobutane": 100}},
        {"name": "butane-220", "gas_g": 220, **shell, "blend_percent": {"butane": 100}},
    ]
    return trip | {"reserve_g": 0}


def day_with_pot(celsius, water_ml):
    meals = [{"name": "pot", "water_ml": water_ml}]
    return {"altitude_m": 2000, "temperature_c": celsius, "meals": meals}


@cache
def days_on(name, celsius, water_ml):
    """Returns as many like days as the second model can cook on one full canister."""
    trip = gear()
    kind = next(kind for kind in trip["canisters"] if kind["name"] == name)
    model, day = Model(trip), day_with_pot(celsius, water_ml)
    blend, days = model.full(kind), []
    while True:
        burn = model.burn(kind, blend, day | day["meals"][0], trip["stove"]["min_kpa"] + model_kpa)
        if not burn.is_ready():
            return days
        blend = burn.blend
        days.append(day)


def warm_then_frost(rng):
    """Returns each canister with its days: valley gas while it's warm, and then isobutane."""
    water_ml, frost_c = rng.choice([600, 1000, 1500]), rng.randint(*frosts["iso-230"])
    warm = [("valley-230", days_on("valley-230", warm_c, water_ml))] * rng.randint(1, 3)
    return warm + [("iso-230", days_on("iso-230", frost_c, water_ml))] * rng.randint(1, 3)


def six_months(rng):
    warm = [("valley-230", days_on("valley-230", warm_c, 1000))] * 6
    return warm + [("iso-230", days_on("iso-230", -4, 1000))] * 8


def any_gases(rng):
    shares = []
    for name in rng.choices(list(frosts), k=rng.randint(2, 5)):
        celsius = rng.choice([warm_c, rng.randint(*frosts[name])])
        shares.append((name, days_on(name, celsius, rng.choice([1000, 1500]))))
    return shares


def check_every_meal(shares, rng):
    trip = gear()
    trip["pack"] = [{"canister": name} for name, _ in rng.sample(shares, len(shares))]
    trip["days"] = days = [dict(day) for _, own_days in shares for day in own_days]
    if rng.random() < 0.3:
        rng.shuffle(days)
    else:
        days.sort(key=lambda day: -day["temperature_c"])
    if rng.random() < 0.3:
        rng.choice(days)["resupply"] = {"name": "Hut", "sells": []}

    # With a margin, it's the cold spell that has the weather that was drawn.
    margin = rng.choice([0, 0, 0, 4])
    for day in days:
        day["temperature_c"] += margin
    run = run_program(trip, margin)
    assert run.returncode == 0, run.stdout.split("\n\n")[0]


seeds = range(count_argument(30))
check_drawn(warm_then_frost, check_every_meal, seeds)
check_drawn(any_gases, check_every_meal, seeds)
check_drawn(six_months, check_every_meal, [0])
