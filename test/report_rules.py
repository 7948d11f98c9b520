# Runs the built program on a trip, and checks the rules in NOTES.md against the printed report.
import json
import os
import re
import subprocess
from collections import Counter
from dataclasses import dataclass
from pathlib import Path

rounding_g = 0.0501  # Each printed amount is rounded to a tenth of a gram.


@dataclass
class Canister:
    kind: dict
    grams: float
    is_reserve: bool = False


def example():
    return json.loads((Path(__file__).parent / "../examples/high-route.json").read_text())


def split_into_legs(days):
    legs = []
    for number, day in enumerate(days, 1):
        if number == 1 or "resupply" in day:
            legs.append([])
        legs[-1].append({**day, "number": number})
    return legs


class Reader:
    """Follows a report line by line, with its own record of what's in the pack."""

    def __init__(self, trip, report):
        self.trip = trip
        self.lines = [line for line in report.splitlines() if line]
        self.at = 0
        self.kinds = {kind["name"]: kind for kind in trip["canisters"]}
        self.pack = {}
        self.last_number = 0
        self.seen = Counter()
        self.has_passed_shop = False
        for entry in trip["pack"]:
            kind = self.kinds[entry["canister"]]
            grams = entry["used"]["gas_left_g"] if "used" in entry else kind["gas_g"]
            self.add(Canister(kind, round(grams, 1), entry.get("reserve", False)))

    def add(self, canister):
        self.last_number += 1
        self.pack[self.last_number] = canister

    def usable(self):
        return {number: each for number, each in self.pack.items() if not each.is_reserve}

    def usable_g(self):
        return sum(canister.grams for canister in self.usable().values())

    def check(self, condition, rule):
        assert condition, "\n".join([rule, *self.lines[max(self.at - 30, 0) : self.at]])

    def take_if(self, pattern):
        match = self.at < len(self.lines) and re.fullmatch(pattern, self.lines[self.at].strip())
        self.at += bool(match)
        return match

    def take(self, pattern):
        match = self.take_if(pattern)
        self.check(match, f"expected {pattern}, and not {self.lines[self.at : self.at + 1]}")
        return match

    def label(self, number):
        return f"#{number} {self.pack[number].kind['name']}"

    def read_report(self):
        summary = self.take(r"This plan cooks (\S+) of (\S+) meals?, and buys (\S+) canisters?\.")
        for days in split_into_legs(self.trip["days"]):
            self.read_leg(days)
        self.check(self.at == len(self.lines), "the report ends with its last leg")
        cooked, missed, bought = (self.seen[key] for key in ["cooked", "missed", "buy"])
        self.check(
            summary.groups() == (f"{cooked:,}", f"{cooked + missed:,}", f"{bought:,}"),
            "the summary adds up",
        )

    def read_leg(self, days):
        stop = days[0].get("resupply")
        first, last = days[0]["number"], days[-1]["number"]
        span = f"Day {first}" if first == last else f"Days {first}-{last}"
        self.take(f"{span}, from {stop['name'] if stop else 'the start'}")

        # She keeps the whole reserve from the first shop on, and until then all that she has of it.
        self.has_passed_shop |= bool(stop and stop["sells"])
        reserve_g = self.trip["reserve_g"]
        floor_g = reserve_g if self.has_passed_shop else min(reserve_g, self.usable_g())
        self.read_start(stop)

        # A meal has the day's conditions, unless it gives its own.
        meals = [{**day, **meal} for day in days for meal in day["meals"]]
        if meals:
            self.take("Day +Meal +Air +Canister +Gas +Time +Chills to +Least pressure")
        burns = [self.read_meal(meal) for meal in meals]
        for meal, burn in zip(meals, burns):
            if burn:
                self.follow_burn(burn)
            else:
                self.read_miss(meal)

        self.read_end(days[-1], Counter(int(burn["number"]) for burn in burns if burn))
        slack_g = rounding_g * len(self.usable())
        self.check(self.usable_g() >= floor_g - slack_g, "the reserve is kept")
        if short := self.take_if(r"The pack is (\S+) g short of the reserve"):
            self.seen["short"] += 1
            error_g = abs(self.usable_g() + float(short[1]) - reserve_g)
            self.check(error_g <= slack_g + rounding_g, "the shortfall leaves out a spare")
        elif reserve_g > 0:
            self.take(f"Of that, {reserve_g:.1f} g is the reserve")
            self.check(self.usable_g() >= reserve_g - slack_g, "a shortfall is reported")

    def read_start(self, stop):
        carry = self.take(r"Carry (\d+) canisters?, weighing (\S+) g")
        for number, canister in list(self.pack.items()):
            actions = "reserve" if canister.is_reserve else "keep|leave" if stop else "keep"
            action = self.take(f"({actions}) +{self.label(number)} +{canister.grams:.1f} g.*")[1]
            self.seen[action] += 1
            if action == "leave":
                del self.pack[number]

        while row := self.take_if(rf"buy +#{self.last_number + 1} (\S+) +(\S+) g.*"):
            self.seen["buy"] += 1
            self.check(stop and row[1] in stop["sells"], "she only buys what the stop sells")
            kind = self.kinds[row[1]]
            self.check(float(row[2]) == kind["gas_g"], "a new canister is full")
            self.add(Canister(kind, kind["gas_g"]))

        self.check(int(carry[1]) == len(self.pack), "the count includes a spare")
        weight_g = sum(each.grams + each.kind["empty_g"] for each in self.pack.values())
        error_g = abs(int(carry[2].replace(",", "")) - weight_g)
        self.check(error_g <= (0.5 + rounding_g) * len(self.pack), "the weight includes a spare")

    def read_meal(self, meal):
        start = f"{meal['number']} +{meal['name']} +{meal['temperature_c']} °C +"
        if self.take_if(start + "NOT COOKED"):
            return None
        return self.take(
            start + r"#(?P<number>\d+) (?P<kind>\S+) +(?P<grams>\S+) g +(?P<time>\S+)"
            r" +(?P<celsius>\S+) °C +(?P<kpa>\S+) kPa"
        )

    def follow_burn(self, burn):
        self.seen["cooked"] += 1
        canister = self.usable().get(int(burn["number"]))
        self.check(canister and canister.kind["name"] == burn["kind"], f"can't use {burn[0]}")
        self.check(int(burn["kpa"]) >= self.trip["stove"]["min_kpa"], f"no flame for {burn[0]}")
        canister.grams -= float(burn["grams"])

    def read_miss(self, meal):
        self.seen["missed"] += 1
        self.take(f"Day {meal['number']}, {meal['name']}, isn't cooked")
        if not self.usable():
            self.seen[self.take("There's no canister to use")[0]] += 1
        for number in self.usable():
            reasons = "too little pressure|loses pressure|is empty|runs out|some of the reserve"
            self.seen[self.take(f"{self.label(number)} .*({reasons}).*")[1]] += 1

    def read_end(self, day, burn_counts):
        if self.pack:
            self.take(f"Left at the end, at {day['altitude_m']:,} m")
        for number, canister in self.pack.items():
            grams = float(self.take(rf"{self.label(number)} +(\S+) g.*")[1])
            slack_g = rounding_g * (burn_counts[number] + 2) if number in burn_counts else 0
            self.check(abs(grams - canister.grams) <= slack_g, "a canister only loses what it burns")
            canister.grams = grams


def check_trip(trip):
    """Returns how often the report has each outcome, action and reason for a miss."""
    Path("trip.json").write_text(json.dumps(trip))
    run = subprocess.run([os.environ["PROGRAM"], "trip.json"], capture_output=True, encoding="utf-8")
    assert run.stderr == "", run.stderr
    reader = Reader(trip, run.stdout)
    reader.read_report()
    assert run.returncode == (1 if reader.seen["missed"] else 0), run.returncode
    return reader.seen
