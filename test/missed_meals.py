#!/usr/bin/env python3
# Runs six months in which every meal is missed, so that a large pack is tried at many temperatures.
from harness import example, run_program
from report_rules import check_trip


def warming_lines(trip):
    run = run_program(trip, timeout=60)
    assert run.returncode == 1, run
    return [line for line in run.stdout.splitlines() if "To cook it" in line]


trip = example()
trip["pack"] = [{"canister": kind["name"]} for kind in trip["canisters"]] * 7
meals = [{"name": f"pot {grams}", "snow_to_boil_g": grams} for grams in [500, 1200, 3000]]
trip["days"] = [{"altitude_m": 2500, "temperature_c": -40, "meals": meals}]
seen = check_trip(trip)
assert (seen["warm"], seen["can't warm"]) == (2, 1), seen

# A missed meal uses no gas, so each day is like the first.
first_day = warming_lines(trip)
trip["days"] *= 180
assert warming_lines(trip) == first_day * 180
