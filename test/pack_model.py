# Keeps what she carries through a hike, by the second model's burns. It judges no report.
from collections import namedtuple
from dataclasses import dataclass, replace

from burn_model import Model

# The two models take different steps, and may differ by this much before any rounding.
model_g = 0.02
model_c = 0.25
model_kpa = 1
model_seconds = 2  # A long burn may differ by 1% more.

# So a close call may go either way. What the report says works has to work if this model is
# lenient, and what it says fails has to fail if this model is strict.
Tolerance = namedtuple("Tolerance", "extra_kpa extra_g")
lenient = Tolerance(-model_kpa, -model_g)
exact = Tolerance(0, 0)
strict = Tolerance(model_kpa, model_g)


@dataclass(frozen=True)
class Canister:
    model: Model
    kind: dict
    blend: list
    is_spare: bool = False

    def grams(self):
        return sum(self.blend)

    def min_kpa(self, tolerance):
        return self.model.stove["min_kpa"] + tolerance.extra_kpa

    def lights_at(self, celsius, altitude_m, tolerance):
        return self.model.kpa(self.blend, celsius, altitude_m) >= self.min_kpa(tolerance)

    def lights(self, meal, tolerance):
        return self.lights_at(lit_at_c(meal), meal["altitude_m"], tolerance)

    def try_burn(self, meal, tolerance):
        return self.model.burn(self.kind, self.blend, meal, self.min_kpa(tolerance))


def lit_at_c(meal):
    return meal.get("canister_c", meal["temperature_c"])


@dataclass
class Pack:
    """Holds her canisters, by number, as they are in one weather."""

    reserve_g: float
    canisters: dict

    def usable(self):
        return {number: each for number, each in self.canisters.items() if not each.is_spare}

    def surplus_g(self):
        """Returns the usable gas that's over and above the reserve."""
        return sum(each.grams() for each in self.usable().values()) - self.reserve_g

    def keeping(self, number, canister):
        return Pack(self.reserve_g, {**self.canisters, number: canister})

    def cooks(self, number, meal, tolerance):
        canister = self.canisters[number]
        burn = canister.try_burn(meal, tolerance)
        used_g = canister.grams() - sum(burn.blend)
        return burn.is_ready() and self.surplus_g() - used_g >= tolerance.extra_g

    def burn(self, number, meal, tolerance):
        burn = self.canisters[number].try_burn(meal, tolerance)
        self.canisters[number] = replace(self.canisters[number], blend=burn.blend)
        return burn

    def reserve_lights(self, meal, tolerance):
        grams = sum(each.grams() for each in self.usable().values() if each.lights(meal, tolerance))
        return grams >= self.reserve_g + tolerance.extra_g


class Hike:
    """Has the same canisters in two packs, for the entered weather and for the cold spell."""

    def __init__(self, trip):
        self.model = Model(trip)
        self.kinds = {kind["name"]: kind for kind in trip["canisters"]}
        self.pack = Pack(trip["reserve_g"], {})
        self.cold_pack = Pack(trip["reserve_g"], {})
        self.printed_g = {}  # This is what the report says that each canister holds.
        self.left = {}  # These were left at this leg's own stop.
        self.sold = set()
        self.next_number = 1
        for entry in trip["pack"]:
            canister = replace(self.new(entry["canister"]), is_spare=entry.get("reserve", False))
            grams = canister.kind["gas_g"]
            if used := entry.get("used"):
                grams = used["gas_left_g"]
                blend = self.model.boiled_down(canister.blend, used["at_c"], grams)
                canister = replace(canister, blend=blend)
            self.add(canister, grams)

    def new(self, name):
        return Canister(self.model, self.kinds[name], self.model.full(self.kinds[name]))

    def on_sale(self):
        """Returns a new canister of each kind that's been on sale, in the trip's order."""
        return [self.new(name) for name in self.kinds if name in self.sold]

    def begin_leg(self, sells):
        self.sold.update(sells)
        self.left = {}

    def add(self, canister, printed_g):
        number = self.next_number
        self.pack.canisters[number] = self.cold_pack.canisters[number] = canister
        self.printed_g[number] = printed_g
        self.next_number += 1

    def leave(self, number):
        self.left[number] = self.pack.canisters.pop(number)
        del self.cold_pack.canisters[number], self.printed_g[number]

    def printed_usable_g(self):
        return sum(self.printed_g[number] for number in self.pack.usable())
