# Parses a printed report into records. It knows the report's words and their order, and nothing of
# the trip or the rules.
import re
from collections import namedtuple

# A `label` is a canister's number and kind, and a `meal` is a day's number and a meal's name.
Label = namedtuple("Label", "number kind")
Report = namedtuple("Report", "cooked meals bought at_risk legs")
Leg = namedtuple("Leg", "heading start meals overheats misses risks end reserve")
Start = namedtuple("Start", "count weight_g rows")
StartRow = namedtuple("StartRow", "action label grams")
MealRow = namedtuple("MealRow", "meal air_c burn")
Burn = namedtuple("Burn", "label grams seconds coldest_c least_kpa")
Overheat = namedtuple("Overheat", "meal label celsius")
Miss = namedtuple("Miss", "meal has_no_canister verdicts new_verdicts warming")
Verdict = namedtuple("Verdict", "label says")
NewVerdict = namedtuple("NewVerdict", "kind says")
Warming = namedtuple("Warming", "label celsius is_left")
Risk = namedtuple("Risk", "meal from_c at_c verdicts")
End = namedtuple("End", "altitude_m rows")
EndRow = namedtuple("EndRow", "label grams percents lights_down_to_c")
Reserve = namedtuple("Reserve", "amount_g spare_warnings warning")
UnlitSpare = namedtuple("UnlitSpare", "is_cold label meal")
Unlit = namedtuple("Unlit", "is_cold meal")
Short = namedtuple("Short", "is_cold grams")

# These are the parts of a line. Most are named for the field that they fill.
whole = r"(?:0|-?[1-9]\d*)"
count = r"(?:0|[1-9]\d{0,2}(?:,\d{3})*)"
grams = r"(?P<grams>(?:0|[1-9]\d*)\.\d) g"
label = rf"#(?P<number>{whole}) (?P<kind>\S+)"
meal = rf"(?P<day>{whole}), (?P<name>.+)"
burn_failures = "too little pressure|loses pressure|runs out"
failures = f"{burn_failures}|is empty|some of the reserve"


class Lines:
    def __init__(self, text):
        self.lines = [line.strip() for line in text.splitlines() if line]
        self.at = 0

    def are_done(self):
        return self.at == len(self.lines)

    def take_if(self, pattern):
        match = None if self.are_done() else re.fullmatch(pattern, self.lines[self.at])
        self.at += bool(match)
        return match

    def take(self, pattern):
        match = self.take_if(pattern)
        context = self.lines[max(self.at - 30, 0) : self.at + 1]
        assert match, "\n".join([f"expected {pattern} on the last of these lines", *context])
        return match

    def take_each(self, pattern):
        """The caller may take more lines between one match and the next."""
        while match := self.take_if(pattern):
            yield match


def to_int(text):
    return int(text.replace(",", ""))


def label_of(row):
    return Label(int(row["number"]), row["kind"])


def meal_of(row):
    return int(row["day"]), row["name"]


def parse_report(text):
    lines = Lines(text)
    summary = lines.take(
        rf"This plan cooks ({count}) of ({count}) meals?, and buys ({count}) canisters?\."
    )
    at_risk = None
    if row := lines.take_if(rf"A cold spell puts ({count}) cooked meal(s?) at risk\."):
        at_risk = to_int(row[1])
        assert (at_risk == 1) == (row[2] == ""), row[0]
    legs = []
    while not lines.are_done():
        legs.append(parse_leg(lines))
    return Report(*map(to_int, summary.groups()), at_risk, legs)


def parse_leg(lines):
    return Leg(
        heading=lines.take(r"Days? \S+, from .+")[0],
        start=parse_start(lines),
        meals=parse_meals(lines),
        overheats=parse_overheats(lines),
        misses=[parse_miss(lines, row) for row in lines.take_each(f"Day {meal}, isn't cooked")],
        risks=parse_risks(lines),
        end=parse_end(lines),
        reserve=parse_reserve(lines),
    )


def parse_start(lines):
    carry = lines.take(rf"Carry (\d+) canisters?, weighing ({count}) g")
    pattern = f"(?P<action>keep|leave|reserve|buy) +{label} +{grams}.*"
    rows = [
        StartRow(row["action"], label_of(row), float(row["grams"]))
        for row in lines.take_each(pattern)
    ]
    return Start(int(carry[1]), to_int(carry[2]), rows)


def parse_meals(lines):
    if not lines.take_if("Day +Meal +Air +Canister +Gas +Time +Chills to +Least pressure"):
        return []
    burn = (
        rf"{label} +{grams} +(?P<minutes>\d+):(?P<seconds>\d\d)"
        rf" +(?P<coldest_c>{whole}) °C +(?P<least_kpa>{whole}) kPa"
    )
    pattern = rf"(?P<day>{whole}) +(?P<name>.+?) +(?P<air_c>{whole}) °C +(?:NOT COOKED|{burn})"
    rows = [lines.take(pattern), *lines.take_each(pattern)]
    return [MealRow(meal_of(row), int(row["air_c"]), burn_of(row)) for row in rows]


def burn_of(row):
    if not row["kind"]:
        return None
    seconds = int(row["minutes"]) * 60 + int(row["seconds"])
    coldest_c, least_kpa = int(row["coldest_c"]), int(row["least_kpa"])
    return Burn(label_of(row), float(row["grams"]), seconds, coldest_c, least_kpa)


def parse_overheats(lines):
    rows = lines.take_each(rf"Day {meal}, overheats {label}, to (?P<celsius>\d+) °C")
    return [Overheat(meal_of(row), label_of(row), int(row["celsius"])) for row in rows]


def parse_verdicts(lines, endings):
    rows = lines.take_each(f"{label} .*(?P<says>{endings}).*")
    return [Verdict(label_of(row), row["says"]) for row in rows]


def parse_miss(lines, heading):
    has_no_canister = bool(lines.take_if("There's no canister to use"))
    verdicts = parse_verdicts(lines, failures)
    new_rows = lines.take_each(rf"A new (\S+) .*({burn_failures}).*")
    new = [NewVerdict(*row.groups()) for row in new_rows]
    return Miss(meal_of(heading), has_no_canister, verdicts, new, parse_warming(lines))


def parse_warming(lines):
    for advice, is_left in [(f"warm {label}", False), (f"keep {label} and warm it", True)]:
        if row := lines.take_if(f"To cook it, {advice} to (?P<celsius>{whole}) °C"):
            return Warming(label_of(row), int(row["celsius"]), is_left)
    return None


def parse_risks(lines):
    pattern = rf"Day {meal}, is at risk from (?P<from_c>{whole}) °C\. At (?P<at_c>{whole}) °C:"
    risks = []
    for row in lines.take_each(pattern):
        verdicts = parse_verdicts(lines, f"{failures}|the water ready")
        risks.append(Risk(meal_of(row), int(row["from_c"]), int(row["at_c"]), verdicts))
    return risks


def parse_end(lines):
    heading = lines.take_if(f"Left at the end, at (-?{count}) m")
    if not heading:
        return None
    rows = []
    lighting = f"(?:down to (?P<celsius>{whole}) °C|won't light)"
    for row in lines.take_each(f"{label} +{grams}(?P<blend>.*){lighting}"):
        percents = {name: int(part) for part, name in re.findall(r"(\d+)% (\w+)", row["blend"])}
        celsius = int(row["celsius"]) if row["celsius"] else None
        rows.append(EndRow(label_of(row), float(row["grams"]), percents, celsius))
    return End(to_int(heading[1]), rows)


def parse_reserve(lines):
    amount = lines.take_if(f"Of that, {grams} is the reserve")
    unlit = f"wouldn't light for day {meal}"
    spares = [
        UnlitSpare(bool(row["cold"]), label_of(row), meal_of(row))
        for row in lines.take_each(f"(?:Reserve|(?P<cold>In a cold spell, reserve)) {label} {unlit}")
    ]
    opening = "(?:The|(?P<cold>In a cold spell, the))"
    warning = None
    if row := lines.take_if(f"{opening} pack is {grams} short of the reserve"):
        warning = Short(bool(row["cold"]), float(row["grams"]))
    elif row := lines.take_if(f"{opening} reserve {unlit}"):
        warning = Unlit(bool(row["cold"]), meal_of(row))
    return Reserve(float(amount["grams"]) if amount else None, spares, warning)
