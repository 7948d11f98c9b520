# Runs the built program on a trip, and checks the rules in NOTES.md against the printed report.
import math
import re
from bisect import bisect_left
from collections import Counter
from contextlib import contextmanager
from dataclasses import dataclass

from burn_model import Model
from harness import run_program

rounding_g = 0.0501  # Each printed amount is rounded to a tenth of a gram.

# The two models take different steps, and may differ by this much before any rounding.
model_g = 0.02
model_c = 0.25
model_kpa = 1
model_seconds = 2  # A long burn may differ by 1% more.

reasons = "too little pressure|loses pressure|is empty|runs out|some of the reserve"


@dataclass
class Canister:
    kind: dict
    grams: float  # This is what the report says that it holds.
    blend: list  # This is what the model says that it holds.
    is_spare: bool = False

    def __post_init__(self):
        self.other_blend = self.blend  # This is for the weather that isn't being followed.


def split_into_legs(days):
    legs = []
    for number, day in enumerate(days, 1):
        if number == 1 or "resupply" in day:
            legs.append([])
        legs[-1].append({**day, "number": number})
    return legs


def colder(meal, degrees=None):
    degrees = meal["colder_c"] if degrees is None else degrees
    return {**meal, "temperature_c": meal["temperature_c"] - degrees}


class Reader:
    """Follows a report line by line, with its own record of what's in the pack."""

    def __init__(self, trip, report, margin):
        self.trip = trip
        self.margin = margin
        self.has_margin = any(day.get("colder_c", margin) > 0 for day in trip["days"])
        self.lines = [line for line in report.splitlines() if line]
        self.at = 0
        self.kinds = {kind["name"]: kind for kind in trip["canisters"]}
        self.model = Model(trip)
        self.pack = {}
        self.left = {}  # These were left at this leg's own stop.
        self.last_number = 0
        self.seen = Counter()
        self.sold = set()
        for entry in trip["pack"]:
            kind = self.kinds[entry["canister"]]
            grams, blend = kind["gas_g"], self.model.full(kind)
            if used := entry.get("used"):
                grams = used["gas_left_g"]
                blend = self.model.boiled_down(blend, used["at_c"], grams)
            self.add(Canister(kind, grams, blend, entry.get("reserve", False)))

    def add(self, canister):
        self.last_number += 1
        self.pack[self.last_number] = canister

    def usable(self):
        return {number: each for number, each in self.pack.items() if not each.is_spare}

    def usable_g(self):
        return sum(canister.grams for canister in self.usable().values())

    def check(self, condition, rule):
        assert condition, "\n".join([rule, *self.lines[max(self.at - 30, 0) : self.at]])

    def take_if(self, pattern):
        match = self.at < len(self.lines) and re.fullmatch(pattern, self.lines[self.at].strip())
        self.at += bool(match)
        return match

    def take(self, pattern):
        match = self.take_if(pattern)
        self.check(match, f"expected {pattern}, and not {self.lines[self.at : self.at + 1]}")
        return match

    def label(self, number):
        return f"#{number} {self.pack[number].kind['name']}"

    def read_report(self):
        summary = self.take(r"This plan cooks (\S+) of (\S+) meals?, and buys (\S+) canisters?\.")
        if self.has_margin:
            risks = self.take(r"A cold spell puts (.*) at risk\.")[1]
        for days in split_into_legs(self.trip["days"]):
            self.read_leg(days)
        self.check(self.at == len(self.lines), "the report ends with its last leg")
        cooked, missed, bought = (self.seen[key] for key in ["cooked", "missed", "buy"])
        self.check(
            summary.groups() == (f"{cooked:,}", f"{cooked + missed:,}", f"{bought:,}"),
            "the summary adds up",
        )
        if self.has_margin:
            count = self.seen["at risk"]
            self.check(risks == f"{count:,} cooked meal{'s' * (count != 1)}", "the risks add up")

    def read_leg(self, days):
        stop = days[0].get("resupply")
        first, last = days[0]["number"], days[-1]["number"]
        span = f"Day {first}" if first == last else f"Days {first}-{last}"
        self.take(f"{span}, from {stop['name'] if stop else 'the start'}")

        # She keeps the whole reserve from the first shop on, and until then all that she has of it.
        self.sold.update(stop["sells"] if stop else [])
        reserve_g = self.trip["reserve_g"]
        floor_g = reserve_g if self.sold else min(reserve_g, self.usable_g())
        self.read_start(stop)

        # A meal has the day's conditions, unless it gives its own.
        meals = [{"colder_c": self.margin, **day, **meal} for day in days for meal in day["meals"]]
        if meals:
            self.take("Day +Meal +Air +Canister +Gas +Time +Chills to +Least pressure")
        burns = [self.read_meal(meal) for meal in meals]
        warnings = {}
        while row := self.take_if(r"(Day .*, overheats .*), to (\d+) °C"):
            warnings[row[1]] = int(row[2])
        for meal, burn in zip(meals, burns):
            if burn:
                self.follow_burn(meal, burn, warnings)
            else:
                self.read_miss(meal)
        self.check(not warnings, f"no cooked meal accounts for {warnings}")
        with self.cold_spell():
            for meal, burn in zip(meals, burns):
                if burn and self.has_margin:
                    self.follow_cold_burn(meal, self.pack[int(burn["number"])])

        self.read_end(days[-1], Counter(int(burn["number"]) for burn in burns if burn))
        slack_g = rounding_g * len(self.usable())
        self.check(self.usable_g() >= floor_g - slack_g, "the reserve is kept")
        has_amount = self.take_if(f"Of that, {reserve_g:.1f} g is the reserve")
        self.read_spares(meals)
        if short := self.take_if(r"The pack is (\S+) g short of the reserve"):
            self.seen["short"] += 1
            error_g = abs(self.usable_g() + float(short[1]) - reserve_g)
            self.check(error_g <= slack_g + rounding_g, "the shortfall leaves out a spare")
            self.check(not has_amount, "a reserve that's short isn't said to be there")
        elif reserve_g == 0:
            self.check(not has_amount, "a reserve of 0 gets no line")
        else:
            self.check(has_amount, "the reserve's amount is given")
            self.check(self.usable_g() >= reserve_g - slack_g, "a shortfall is reported")
            if self.read_unlit("The", meals):
                self.seen["wouldn't light"] += 1
            elif self.has_margin:
                with self.cold_spell():
                    self.read_cold_reserve([colder(meal) for meal in meals])

    def read_spares(self, meals):
        for number, each in self.pack.items():
            if not each.is_spare:
                continue
            if self.read_spare("Reserve", number, meals):
                self.seen["unlit spare"] += 1
            elif self.read_spare("In a cold spell, reserve", number, map(colder, meals)):
                self.seen["cold: unlit spare"] += 1

    def read_spare(self, opening, number, meals):
        """Returns whether there's a warning."""
        blend = self.pack[number].blend
        start = f"{opening} {self.label(number)} wouldn't light for"
        for meal in meals:
            if self.take_if(f"{start} day {meal['number']}, {meal['name']}"):
                self.check(not self.lights(blend, meal, model_kpa), f"spare #{number} would light")
                return True
            self.check(self.lights(blend, meal, -model_kpa), f"no word of spare #{number} for {meal}")
        return False

    def read_unlit(self, opening, meals):
        """Returns whether there's a warning."""
        for meal in filter(self.shop_gas_lights, meals):
            self.check(self.reserve_lights(meal, -model_kpa), "she buys a reserve that lights")
        for meal in meals:
            warning = f"{opening} reserve wouldn't light for day {meal['number']}, {meal['name']}"
            if self.take_if(warning):
                self.check(not self.reserve_lights(meal, model_kpa), "the reserve would light")
                return True
            self.check(self.reserve_lights(meal, -model_kpa), f"no word of the reserve for {meal}")
        return False

    def swap_blends(self):
        for each in self.pack.values():
            each.blend, each.other_blend = each.other_blend, each.blend

    @contextmanager
    def cold_spell(self):
        self.swap_blends()
        yield
        self.swap_blends()

    def surplus_g(self):
        return sum(sum(each.blend) for each in self.usable().values()) - self.trip["reserve_g"]

    def cooks(self, canister, meal, margin_kpa):
        burn = self.model_burn(canister, meal, margin_kpa)
        left_g = self.surplus_g() + sum(burn.blend)

        # A canister that she left is tried as though she'd kept it, on top of what's in her pack.
        if not any(canister is each for each in self.left.values()):
            left_g -= sum(canister.blend)
        return burn.heat_share > 0.999 and left_g >= (model_g if margin_kpa > 0 else -model_g)

    def follow_cold_burn(self, meal, canister):
        start = f"Day {meal['number']}, {meal['name']}, is at risk from "
        row = self.take_if(start + rf"(\S+) °C\. At {colder(meal)['temperature_c']} °C:")
        if not row:
            self.check(self.cooks(canister, colder(meal), -model_kpa), f"no word of risk to {meal}")
            canister.blend = self.model_burn(canister, colder(meal), -model_kpa).blend
            return

        self.seen["at risk"] += 1
        first = meal["temperature_c"] - int(row[1])
        self.check(0 <= first <= meal["colder_c"], "the risk begins within the margin")
        self.check(not self.cooks(canister, colder(meal, first), model_kpa), "it fails there")
        for degrees in range(first):
            self.check(self.cooks(canister, colder(meal, degrees), -model_kpa), "and no sooner")
        for number, each in self.usable().items():
            says = self.take(f"{self.label(number)} .*({reasons}|the water ready).*")[1]
            self.seen[f"cold: {says}"] += 1
            if says == "the water ready":
                is_true = each is not canister and self.cooks(each, colder(meal), -model_kpa)
            else:
                is_true = self.is_true_reason(says, each, colder(meal))
            self.check(is_true, "the model denies that")
        for name in self.sold:
            kind = self.kinds[name]
            min_kpa = self.trip["stove"]["min_kpa"] + model_kpa
            new = self.model.burn(kind, self.model.full(kind), colder(meal), min_kpa)
            self.check(new.heat_share < 0.999, f"a new {name} would take it out of risk")
        canister.blend = self.model_burn(canister, meal, 0).blend

    def read_cold_reserve(self, meals):
        if short := self.take_if(r"In a cold spell, the pack is (\S+) g short of the reserve"):
            self.seen["cold: short"] += 1
            error_g = abs(self.surplus_g() + float(short[1]))
            self.check(error_g <= rounding_g + model_g, "the cold spell's shortfall is right")
            return
        self.check(self.surplus_g() >= -model_g, "the cold spell's shortfall is reported")
        self.seen["cold: wouldn't light"] += self.read_unlit("In a cold spell, the", meals)

    def lights(self, blend, meal, margin_kpa):
        celsius = meal.get("canister_c", meal["temperature_c"])
        min_kpa = self.trip["stove"]["min_kpa"] + margin_kpa
        return self.model.kpa(blend, celsius, meal["altitude_m"]) >= min_kpa

    def shop_gas_lights(self, meal):
        blends = [self.model.full(self.kinds[name]) for name in self.sold]
        return any(self.lights(blend, meal, model_kpa) for blend in blends)

    def reserve_lights(self, meal, margin_kpa):
        blends = [each.blend for each in self.usable().values()]
        grams = sum(sum(blend) for blend in blends if self.lights(blend, meal, margin_kpa))
        return grams >= self.trip["reserve_g"] + (model_g if margin_kpa > 0 else -model_g)

    def read_start(self, stop):
        carry = self.take(r"Carry (\d+) canisters?, weighing (\S+) g")
        self.left = {}
        for number, canister in list(self.pack.items()):
            actions = "reserve" if canister.is_spare else "keep|leave" if stop else "keep"
            action = self.take(f"({actions}) +{self.label(number)} +{canister.grams:.1f} g.*")[1]
            self.seen[action] += 1
            if action == "leave":
                self.left[number] = self.pack.pop(number)

        while row := self.take_if(rf"buy +#{self.last_number + 1} (\S+) +(\S+) g.*"):
            self.seen["buy"] += 1
            self.check(stop and row[1] in stop["sells"], "she only buys what the stop sells")
            kind = self.kinds[row[1]]
            self.check(float(row[2]) == kind["gas_g"], "a new canister is full")
            self.add(Canister(kind, kind["gas_g"], self.model.full(kind)))

        self.check(int(carry[1]) == len(self.pack), "the count includes a spare")
        weight_g = sum(each.grams + each.kind["empty_g"] for each in self.pack.values())
        error_g = abs(int(carry[2].replace(",", "")) - weight_g)
        self.check(error_g <= (0.5 + rounding_g) * len(self.pack), "the weight includes a spare")

    def read_meal(self, meal):
        start = f"{meal['number']} +{meal['name']} +{meal['temperature_c']} °C +"
        if self.take_if(start + "NOT COOKED"):
            return None
        return self.take(
            start + r"#(?P<number>\d+) (?P<kind>\S+) +(?P<grams>\S+) g +(?P<time>\S+)"
            r" +(?P<celsius>\S+) °C +(?P<kpa>\S+) kPa"
        )

    def follow_burn(self, meal, burn, warnings):
        self.seen["cooked"] += 1
        canister = self.usable().get(int(burn["number"]))
        self.check(canister and canister.kind["name"] == burn["kind"], f"can't use {burn[0]}")
        self.check(int(burn["kpa"]) >= self.trip["stove"]["min_kpa"], f"no flame for {burn[0]}")
        canister.grams -= float(burn["grams"])

        expected = self.model_burn(canister, meal, -model_kpa)
        minutes, seconds = map(int, burn["time"].split(":"))
        error_seconds = abs(minutes * 60 + seconds - expected.seconds)
        used_g = sum(canister.blend) - sum(expected.blend)
        self.check(
            expected.heat_share > 0.999
            and abs(float(burn["grams"]) - used_g) <= rounding_g + model_g
            and error_seconds <= 0.5 + model_seconds + expected.seconds / 100
            and abs(int(burn["celsius"]) - expected.coldest_c) <= 0.5 + model_c
            and abs(int(burn["kpa"]) - expected.least_kpa) <= 0.5 + model_kpa,
            f"the model has {expected} for {burn[0]}",
        )
        canister.blend = expected.blend

        label = self.label(int(burn["number"]))
        warned_c = warnings.pop(f"Day {meal['number']}, {meal['name']}, overheats {label}", None)
        if warned_c is None:
            self.check(expected.hottest_c <= 50 + model_c, f"no warning of heat for {burn[0]}")
        else:
            self.seen["overheats"] += 1
            self.check(expected.hottest_c > 50 - model_c, f"a needless warning for {burn[0]}")
            self.check(abs(warned_c - expected.hottest_c) <= 0.5 + model_c, "the peak is right")

    def model_burn(self, canister, meal, margin_kpa):
        min_kpa = self.trip["stove"]["min_kpa"] + margin_kpa
        return self.model.burn(canister.kind, canister.blend, meal, min_kpa)

    def read_miss(self, meal):
        self.seen["missed"] += 1
        self.take(f"Day {meal['number']}, {meal['name']}, isn't cooked")
        if not self.usable():
            self.seen[self.take("There's no canister to use")[0]] += 1
        for number, canister in self.usable().items():
            row = self.take(f"{self.label(number)} .*({reasons}).*")
            self.seen[row[1]] += 1
            self.check(self.is_true_reason(row[1], canister, meal), f"the model denies {row[0]}")
        for name, kind in self.kinds.items():
            if name in self.sold:
                row = self.take(f"A new {name} .*(too little pressure|loses pressure|runs out).*")
                self.seen["A new"] += 1
                new = Canister(kind, kind["gas_g"], self.model.full(kind))
                self.check(self.is_true_reason(row[1], new, meal), f"the model denies {row[0]}")
        self.read_warming(meal)

    def read_warming(self, meal):
        start_c = meal.get("canister_c", meal["temperature_c"])

        def cooks_at(canister, celsius, margin_kpa):
            warmed = {**meal, "canister_c": celsius}
            return start_c < celsius <= 35 and self.cooks(canister, warmed, margin_kpa)

        def hottest_c(canister, celsius):
            return self.model_burn(canister, {**meal, "canister_c": celsius}, -model_kpa).hottest_c

        def works_by(canister, celsius):
            """A colder start is weaker and stays cooler, so it all turns on the coldest that cooks."""
            if not cooks_at(canister, celsius, model_kpa):
                return False
            starts = range(math.floor(start_c) + 1, celsius + 1)
            coldest = starts[bisect_left(starts, True, key=lambda c: cooks_at(canister, c, model_kpa))]
            is_cool = hottest_c(canister, coldest) <= 50 - model_c
            self.seen["too hot to warm"] += not is_cool
            return is_cool

        def check_none_works(canisters):
            for number, each in canisters.items():
                self.check(not works_by(each, 35), f"warming #{number} would cook it")

        choices, advice = self.usable(), "warm"
        row = self.take_if(r"To cook it, warm #(\d+) (\S+) to (\S+) °C")
        if not row:
            check_none_works(choices)
            choices, advice = self.left, "keep and warm"
            row = self.take_if(r"To cook it, keep #(\d+) (\S+) and warm it to (\S+) °C")
        self.seen[advice if row else "can't warm"] += 1
        if not row:
            check_none_works(choices)
            return

        chosen, celsius = int(row[1]), int(row[3])
        canister = choices.get(chosen)
        self.check(canister and canister.kind["name"] == row[2], "she may light that canister")
        self.check(cooks_at(canister, celsius, -model_kpa), "warming it cooks the meal")
        self.check(hottest_c(canister, celsius) <= 50 + model_c, "and never takes it above 50 °C")
        for number, each in choices.items():
            rival_c = celsius if number < chosen else celsius - 1
            self.check(not works_by(each, rival_c), f"#{number} cooks at {rival_c} °C or less")

    def is_true_reason(self, reason, canister, meal):
        """A close call may go either way, so this burns with a little more and less to spare."""
        easy = self.model_burn(canister, meal, -model_kpa)
        hard = self.model_burn(canister, meal, model_kpa)
        is_weak = hard.least_kpa < self.trip["stove"]["min_kpa"] + model_kpa
        surplus_g = self.surplus_g()
        used_g = sum(canister.blend) - sum(easy.blend)
        return {
            "too little pressure": is_weak and hard.seconds == 0 and sum(canister.blend) > 0,
            "loses pressure": is_weak and easy.seconds > 0,
            "is empty": sum(canister.blend) == 0,
            "runs out": sum(easy.blend) <= model_g and easy.seconds > 0,
            "some of the reserve": easy.heat_share > 0.999 and used_g > surplus_g - model_g,
        }[reason]

    def read_end(self, day, burn_counts):
        if self.pack:
            self.take(f"Left at the end, at {day['altitude_m']:,} m")
        for number, canister in self.pack.items():
            row = self.take(rf"{self.label(number)} +(\S+) g(.*)(?:down to (\S+) °C|won't light)")
            grams = float(row[1])
            slack_g = rounding_g * (burn_counts[number] + 2) if number in burn_counts else 0
            self.check(abs(grams - canister.grams) <= slack_g, "a canister only loses what it burns")
            canister.grams = grams
            self.check(abs(grams - sum(canister.blend)) <= rounding_g + model_g, "the gas is right")
            self.check_blend(canister.blend, row[2])
            self.check_lighting(canister.blend, day["altitude_m"], row[3])

    def check_blend(self, blend, text):
        percents = {name: int(percent) for percent, name in re.findall(r"(\d+)% (\w+)", text)}
        for fuel, grams in zip(self.trip["fuels"], blend):
            error_g = abs(percents.get(fuel["name"], 0) / 100 * sum(blend) - grams)
            self.check(error_g <= 0.005 * sum(blend) + model_g, f"the model's blend is {blend}")

    def check_lighting(self, blend, altitude_m, celsius):
        def surplus_kpa(at_c):
            return self.model.kpa(blend, at_c, altitude_m) - self.trip["stove"]["min_kpa"]

        if celsius is None:
            self.check(sum(blend) == 0, "only an empty canister won't light on a hot day")
        else:
            lights = surplus_kpa(int(celsius)) >= -model_kpa
            self.check(lights and surplus_kpa(int(celsius) - 1) < model_kpa, "it lights down to that")


def check_trip(trip, margin=0):
    """Returns how often the report has each outcome, action and reason for a miss."""
    run = run_program(trip, margin)
    reader = Reader(trip, run.stdout, margin)
    reader.read_report()
    exit_code = 1 if reader.seen["missed"] else 4 if reader.seen["at risk"] else 0
    assert run.returncode == exit_code, run.returncode
    return reader.seen
