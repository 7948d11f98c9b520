# A second model of a whole hike's burns, from the trip file alone. It works in moles, takes
# midpoint steps, and shares no code with the program.
import math
from dataclasses import dataclass


def air_kpa(altitude_m):
    return 101.325 * (1 - 0.0065 * altitude_m / 288.15) ** 5.25588


def heat_needed_j(meal):
    mm_hg = air_kpa(meal["altitude_m"]) * 760 / 101.325
    boils_c = 1730.63 / (8.07131 - math.log10(mm_hg)) - 233.426
    thaw_j_g = 2.1 * max(-meal["temperature_c"], 0) + 334
    return (
        meal.get("water_ml", 0) * 4.186 * (boils_c - meal.get("water_c", 5))
        + meal.get("snow_to_melt_g", 0) * thaw_j_g
        + meal.get("snow_to_boil_g", 0) * (thaw_j_g + 4.186 * boils_c)
    )


def pure_kpa(fuel, celsius):
    """Carries the curve on past the data, which these tests' burns never leave."""
    points = fuel["vapor_pressure_c_kpa"]
    at = next((i for i in range(1, len(points)) if celsius <= points[i][0]), len(points) - 1)
    (x0, y0), (x1, y1) = ((1 / (c + 273.15), math.log(kpa)) for c, kpa in points[at - 1 : at + 1])
    return math.exp(y0 + (y1 - y0) * (1 / (celsius + 273.15) - x0) / (x1 - x0))


@dataclass
class Burn:
    blend: list  # These are the grams of each fuel that are left.
    seconds: float
    coldest_c: float
    hottest_c: float
    least_kpa: float
    heat_share: float

    def is_ready(self):
        return self.heat_share > 0.999


class Model:
    def __init__(self, trip):
        self.fuels = trip["fuels"]
        self.stove = trip["stove"]

    def weighted(self, field, grams):
        return sum(fuel[field] * each for fuel, each in zip(self.fuels, grams))

    def full(self, kind):
        return [kind["gas_g"] * kind["blend_percent"].get(f["name"], 0) / 100 for f in self.fuels]

    def vapor(self, blend, celsius):
        """Returns the absolute pressure, and the grams of each fuel in a gram of vapor."""
        moles = [grams / fuel["molar_mass_g_mol"] for fuel, grams in zip(self.fuels, blend)]
        parts = [n / sum(moles) * pure_kpa(fuel, celsius) for fuel, n in zip(self.fuels, moles)]
        masses = [kpa * fuel["molar_mass_g_mol"] for fuel, kpa in zip(self.fuels, parts)]
        return sum(parts), [mass / sum(masses) for mass in masses]

    def boiled_down(self, blend, celsius, grams_left):
        """Solves Rayleigh's law, in which each fuel decays at the rate of its own pressure."""
        rates = [pure_kpa(fuel, celsius) for fuel in self.fuels]
        low, high = 0, 1
        for _ in range(60):
            middle = (low + high) / 2
            left = [grams * math.exp(-rate * middle) for grams, rate in zip(blend, rates)]
            low, high = (middle, high) if sum(left) > grams_left else (low, middle)
        return left if grams_left > 0 else [0] * len(blend)

    def kpa(self, blend, celsius, altitude_m):
        return (self.vapor(blend, celsius)[0] if sum(blend) > 0 else 0) - air_kpa(altitude_m)

    def slopes(self, kind, meal, state):
        """Returns how a state of [seconds, pot_j, celsius, *blend] changes for each gram burned."""
        _, _, celsius, *blend = state
        kpa, shares = self.vapor(blend, celsius)
        opening = min((kpa - air_kpa(meal["altitude_m"])) / self.stove["full_burn_kpa"], 1)
        seconds = 60 / (self.stove["full_burn_g_min"] * math.sqrt(opening))
        flame_j = 1000 * self.weighted("heating_value_kj_g", shares)
        gained_j = (
            flame_j * self.stove.get("heat_to_canister_percent", 0) / 100
            + kind.get("air_warming_w_k", 0.3) * seconds * (meal["temperature_c"] - celsius)
            - self.weighted("latent_heat_j_g", shares)
        )
        warming = gained_j / (kind["empty_g"] * 0.47 + self.weighted("specific_heat_j_g_k", blend))
        pot_j = flame_j * self.stove["efficiency_percent"] / 100
        return [seconds, pot_j, warming, *(-share for share in shares)]

    def burn(self, kind, blend, meal, min_kpa):
        """Burns until the water is ready, the gas is gone or the pressure is below `min_kpa`."""
        needed_j = heat_needed_j(meal)
        state = [0, 0, meal.get("canister_c", meal["temperature_c"]), *blend]
        coldest_c, hottest_c, least_kpa = math.inf, -math.inf, math.inf
        while True:
            seconds, pot_j, celsius, *blend = state
            coldest_c, hottest_c = min(coldest_c, celsius), max(hottest_c, celsius)
            least_kpa = min(least_kpa, self.kpa(blend, celsius, meal["altitude_m"]))
            if least_kpa < min_kpa or sum(blend) < 0.001 or pot_j > needed_j - 0.001:
                return Burn(blend, seconds, coldest_c, hottest_c, least_kpa, pot_j / needed_j)

            first = self.slopes(kind, meal, state)
            grams = min(0.1, sum(blend) / 20, (needed_j - pot_j) / first[1])
            middle = self.slopes(kind, meal, [x + dx * grams / 2 for x, dx in zip(state, first)])
            state = [x + dx * grams for x, dx in zip(state, middle)]
