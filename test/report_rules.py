# Runs the built program on a trip, and checks its report against the rules in NOTES.md and
# README.md. report_parser.py reads the report, and pack_model.py keeps the pack.
import math
from bisect import bisect_left
from collections import Counter

from harness import run_program
from pack_model import Hike, exact, lenient, lit_at_c, strict
from pack_model import model_c, model_g, model_kpa, model_seconds
from report_parser import Short, Unlit, parse_report

rounding_g = 0.0501  # Each printed amount is rounded to a tenth of a gram.


def check_trip(trip, margin=0):
    """Returns how often the report has each outcome, action, reason and warning."""
    run = run_program(trip, margin)
    report = parse_report(run.stdout)
    has_margin = any(day.get("colder_c", margin) > 0 for day in trip["days"])
    legs = split_into_legs(trip["days"], margin)
    assert len(report.legs) == len(legs), "each leg is reported"

    hike, seen = Hike(trip), Counter()
    for days, leg in zip(legs, report.legs):
        try:
            check_leg(hike, days, leg, has_margin, seen)
        except AssertionError as error:
            raise AssertionError(f"{leg.heading}: {error}") from error
        seen.update(things_said(leg))

    totals = (seen["cooked"], seen["cooked"] + seen["missed"], seen["buy"])
    assert (report.cooked, report.meals, report.bought) == totals, "the summary adds up"
    assert report.at_risk == (seen["at risk"] if has_margin else None), "the risks add up"
    exit_code = 1 if seen["missed"] else 4 if seen["at risk"] else 0
    assert run.returncode == exit_code, run.returncode
    return seen


def things_said(leg):
    """Names each thing that a leg says, so that a script can check that its trips bring it up."""
    said = [row.action for row in leg.start.rows]
    said += ["cooked" if row.burn else "missed" for row in leg.meals]
    said += ["overheats"] * len(leg.overheats)
    for miss in leg.misses:
        said += ["There's no canister to use"] * miss.has_no_canister
        said += [verdict.says for verdict in miss.verdicts] + ["A new"] * len(miss.new_verdicts)
        warming = miss.warming
        said.append("can't warm" if not warming else "keep and warm" if warming.is_left else "warm")
    for risk in leg.risks:
        said += ["at risk", *(f"cold: {verdict.says}" for verdict in risk.verdicts)]
    said += ["cold: " * each.is_cold + "unlit spare" for each in leg.reserve.spare_warnings]
    if warning := leg.reserve.warning:
        about = "short" if isinstance(warning, Short) else "wouldn't light"
        said.append("cold: " * warning.is_cold + about)
    return said


def split_into_legs(days, margin):
    legs = []
    for number, day in enumerate(days, 1):
        if number == 1 or "resupply" in day:
            legs.append([])
        legs[-1].append({"colder_c": margin, **day, "number": number})
    return legs


def colder(meal, degrees=None):
    degrees = meal["colder_c"] if degrees is None else degrees
    return {**meal, "temperature_c": meal["temperature_c"] - degrees}


def day_and_name(meal):
    return meal["number"], meal["name"]


def labels(canisters):
    return [(number, each.kind["name"]) for number, each in canisters.items()]


def check_leg(hike, days, leg, has_margin, seen):
    stop = days[0].get("resupply")
    first, last = days[0]["number"], days[-1]["number"]
    span = f"Day {first}" if first == last else f"Days {first}-{last}"
    assert leg.heading == f"{span}, from {stop['name'] if stop else 'the start'}", span

    # She keeps the whole reserve from the first shop on, and until then all that she has of it.
    hike.begin_leg(stop["sells"] if stop else [])
    reserve_g = hike.pack.reserve_g
    floor_g = reserve_g if hike.sold else min(reserve_g, hike.printed_usable_g())
    check_start(hike, stop, leg.start)

    # A meal has the day's conditions, unless it gives its own.
    meals = [day | meal for day in days for meal in day["meals"]]
    check_meals(hike, meals, leg, seen)
    if has_margin:
        check_cold_meals(hike, meals, leg)
    else:
        assert not leg.risks, "with no margin, no meal is at risk"

    check_end(hike, days[-1]["altitude_m"], leg)
    assert hike.printed_usable_g() >= floor_g - pack_rounding_g(hike), "the reserve is kept"
    check_spares(hike.pack, meals, leg.reserve.spare_warnings)
    check_reserve(hike, meals, leg.reserve, has_margin)


def check_start(hike, stop, start):
    arrival = labels(hike.pack.canisters)
    held_rows, bought_rows = start.rows[: len(arrival)], start.rows[len(arrival) :]
    assert [row.label for row in held_rows] == arrival, "each canister that she has is listed"
    for row in held_rows:
        number = row.label.number
        is_spare = hike.pack.canisters[number].is_spare
        actions = ["reserve"] if is_spare else ["keep", "leave"] if stop else ["keep"]
        assert row.action in actions, f"she can't do {row}"
        assert row.grams == round(hike.printed_g[number], 1), f"the gas has changed in {row}"
        if row.action == "leave":
            hike.leave(number)

    for row in bought_rows:
        assert (row.action, row.label.number) == ("buy", hike.next_number), f"{row} isn't new"
        assert stop and row.label.kind in stop["sells"], "she only buys what the stop sells"
        canister = hike.new(row.label.kind)
        assert row.grams == canister.kind["gas_g"], "a new canister is full"
        hike.add(canister, row.grams)

    carried = hike.pack.canisters
    assert start.count == len(carried), "the count includes a spare"
    weight_g = sum(hike.printed_g[number] + each.kind["empty_g"] for number, each in carried.items())
    error_g = abs(start.weight_g - weight_g)
    assert error_g <= (0.5 + rounding_g) * len(carried), "the weight includes a spare"


def check_meals(hike, meals, leg, seen):
    entered = [(day_and_name(meal), meal["temperature_c"]) for meal in meals]
    assert [(row.meal, row.air_c) for row in leg.meals] == entered, "each meal is listed"
    missed = [row.meal for row in leg.meals if not row.burn]
    assert [miss.meal for miss in leg.misses] == missed, "each missed meal is explained"

    misses = iter(leg.misses)
    overheats = {(each.meal, each.label): each.celsius for each in leg.overheats}
    for meal, row in zip(meals, leg.meals):
        if row.burn:
            check_burn(hike, meal, row, overheats.pop((row.meal, row.burn.label), None))
        else:
            miss = next(misses)
            check_miss(hike, meal, miss)
            check_warming(hike, meal, miss.warming, seen)
    assert not overheats, f"no cooked meal accounts for {overheats}"


def check_burn(hike, meal, row, warned_c):
    burn, number = row.burn, row.burn.label.number
    assert burn.label in labels(hike.pack.usable()), f"can't use {row}"
    canister = hike.pack.canisters[number]
    assert burn.least_kpa >= canister.min_kpa(exact), f"no flame for {row}"

    hike.printed_g[number] -= burn.grams
    expected = hike.pack.burn(number, meal, lenient)
    used_g = canister.grams() - sum(expected.blend)
    assert (
        expected.is_ready()
        and abs(burn.grams - used_g) <= rounding_g + model_g
        and abs(burn.seconds - expected.seconds) <= 0.5 + model_seconds + expected.seconds / 100
        and abs(burn.coldest_c - expected.coldest_c) <= 0.5 + model_c
        and abs(burn.least_kpa - expected.least_kpa) <= 0.5 + model_kpa
    ), f"the model has {expected} for {row}"

    if warned_c is None:
        assert expected.hottest_c <= 50 + model_c, f"no warning of heat for {row}"
    else:
        assert expected.hottest_c > 50 - model_c, f"a needless warning for {row}"
        assert abs(warned_c - expected.hottest_c) <= 0.5 + model_c, f"the wrong peak for {row}"


def check_miss(hike, meal, miss):
    usable, on_sale = hike.pack.usable(), hike.on_sale()
    assert miss.has_no_canister == (not usable), f"she has {labels(usable)} for {miss}"
    assert [each.label for each in miss.verdicts] == labels(usable), f"each is tried in {miss}"
    names = [new.kind["name"] for new in on_sale]
    assert [each.kind for each in miss.new_verdicts] == names, f"each kind is tried in {miss}"
    for verdict, canister in zip(miss.verdicts + miss.new_verdicts, [*usable.values(), *on_sale]):
        is_true = is_true_reason(verdict.says, hike.pack, canister, meal)
        assert is_true, f"the model denies {verdict} for {miss.meal}"


def is_true_reason(reason, pack, canister, meal):
    easy, hard = canister.try_burn(meal, lenient), canister.try_burn(meal, strict)
    is_weak = hard.least_kpa < canister.min_kpa(strict)
    used_g = canister.grams() - sum(easy.blend)
    return {
        "too little pressure": is_weak and hard.seconds == 0 and canister.grams() > 0,
        "loses pressure": is_weak and easy.seconds > 0,
        "is empty": canister.grams() == 0,
        "runs out": sum(easy.blend) <= model_g and easy.seconds > 0,
        "some of the reserve": easy.is_ready() and used_g > pack.surplus_g() - model_g,
    }[reason]


def check_warming(hike, meal, warming, seen):
    # A canister that she left is tried as though she'd kept it, on top of what's in her pack.
    packs = {number: hike.pack for number in hike.pack.usable()}
    packs |= {number: hike.pack.keeping(number, each) for number, each in hike.left.items()}
    start_c, place = lit_at_c(meal), f"{warming} for {day_and_name(meal)}"

    def cooks_at(number, celsius, tolerance):
        warmed = meal | {"canister_c": celsius}
        return start_c < celsius <= 35 and packs[number].cooks(number, warmed, tolerance)

    def hottest_c(number, celsius):
        canister = packs[number].canisters[number]
        return canister.try_burn(meal | {"canister_c": celsius}, lenient).hottest_c

    def works_by(number, celsius):
        """A colder start is weaker and stays cooler, so it all turns on the coldest that cooks."""
        if not cooks_at(number, celsius, strict):
            return False
        starts = range(math.floor(start_c) + 1, celsius + 1)
        coldest = starts[bisect_left(starts, True, key=lambda c: cooks_at(number, c, strict))]
        is_cool = hottest_c(number, coldest) <= 50 - model_c
        seen["too hot to warm"] += not is_cool
        return is_cool

    def check_none_works(canisters):
        for number in canisters:
            assert not works_by(number, 35), f"warming #{number} would work, but there's {place}"

    if not warming:
        check_none_works(hike.pack.usable() | hike.left)
        return
    if warming.is_left:
        check_none_works(hike.pack.usable())

    choices = hike.left if warming.is_left else hike.pack.usable()
    chosen, celsius = warming.label.number, warming.celsius
    assert warming.label in labels(choices), f"she may not light {place}"
    assert cooks_at(chosen, celsius, lenient), f"the model denies {place}"
    assert hottest_c(chosen, celsius) <= 50 + model_c, f"it goes above 50 °C with {place}"
    for number in choices:
        rival_c = celsius if number < chosen else celsius - 1
        assert not works_by(number, rival_c), f"#{number} by {rival_c} °C beats {place}"


def check_cold_meals(hike, meals, leg):
    pack, risks = hike.cold_pack, list(leg.risks)
    for meal, row in zip(meals, leg.meals):
        if not row.burn:
            continue
        number = row.burn.label.number
        if risks and risks[0].meal == row.meal:
            check_risk(hike, meal, number, risks.pop(0))
            pack.burn(number, meal, exact)
        else:
            assert pack.cooks(number, colder(meal), lenient), f"no word of risk to {row.meal}"
            pack.burn(number, colder(meal), lenient)
    assert not risks, f"no cooked meal accounts for {risks}"


def check_risk(hike, meal, planned, risk):
    pack, cold_meal = hike.cold_pack, colder(meal)
    assert risk.at_c == cold_meal["temperature_c"], f"the wrong air in {risk}"
    first = meal["temperature_c"] - risk.from_c
    assert 0 <= first <= meal["colder_c"], f"{risk} begins outside the margin"
    assert not pack.cooks(planned, colder(meal, first), strict), f"{risk} begins later"
    for degrees in range(first):
        assert pack.cooks(planned, colder(meal, degrees), lenient), f"{risk} begins sooner"

    assert [each.label for each in risk.verdicts] == labels(pack.usable()), f"each is tried in {risk}"
    for verdict in risk.verdicts:
        number = verdict.label.number
        if verdict.says == "the water ready":
            is_true = number != planned and pack.cooks(number, cold_meal, lenient)
        else:
            is_true = is_true_reason(verdict.says, pack, pack.canisters[number], cold_meal)
        assert is_true, f"the model denies {verdict} for {risk.meal} in the cold spell"
    for new in hike.on_sale():
        is_safe = new.try_burn(cold_meal, strict).is_ready()
        assert not is_safe, f"a new {new.kind['name']} would take {risk.meal} out of risk"


def check_end(hike, altitude_m, leg):
    carried = hike.pack.canisters
    if not carried:
        assert not leg.end, "an empty pack has nothing left at the end"
        return
    assert leg.end and leg.end.altitude_m == altitude_m, f"the leg ends at {altitude_m} m"
    assert [row.label for row in leg.end.rows] == labels(carried), "each is listed at the end"

    burn_counts = Counter(row.burn.label.number for row in leg.meals if row.burn)
    for row, (number, canister) in zip(leg.end.rows, carried.items()):
        slack_g = rounding_g * (burn_counts[number] + 2) if number in burn_counts else 0
        assert abs(row.grams - hike.printed_g[number]) <= slack_g, f"{row} lost more than it burned"
        hike.printed_g[number] = row.grams
        check_gas(canister, row)
        check_lighting(canister, altitude_m, row)


def check_gas(canister, row):
    total_g, denial = canister.grams(), f"the model has {canister.blend} for {row}"
    assert abs(row.grams - total_g) <= rounding_g + model_g, denial
    for fuel, grams in zip(canister.model.fuels, canister.blend):
        error_g = abs(row.percents.get(fuel["name"], 0) / 100 * total_g - grams)
        assert error_g <= 0.005 * total_g + model_g, denial


def check_lighting(canister, altitude_m, row):
    celsius = row.lights_down_to_c
    if celsius is None:
        assert canister.grams() == 0, "only an empty canister won't light on a hot day"
    else:
        assert canister.lights_at(celsius, altitude_m, lenient), f"no flame for {row}"
        assert not canister.lights_at(celsius - 1, altitude_m, strict), f"{row} lights in colder air"


def check_first_unlit(subject, lights, meals, named):
    """Checks that `lights(meal, tolerance)` first fails at the `named` meal, or if none, never."""
    for meal in meals:
        if day_and_name(meal) == named:
            assert not lights(meal, strict), f"{subject} would light for {named}"
            return
        assert lights(meal, lenient), f"no word of {subject} for {meal}"
    assert named is None, f"this leg has no meal {named}"


def check_spares(pack, meals, warnings):
    spares = {number: each for number, each in pack.canisters.items() if each.is_spare}
    warned = {warning.label: warning for warning in warnings}
    in_order = [label for label in labels(spares) if label in warned]
    assert [warning.label for warning in warnings] == in_order, "a spare gets one line, in order"
    for label, spare in zip(labels(spares), spares.values()):
        warning, subject = warned.get(label), f"spare {label}"
        if warning and not warning.is_cold:
            check_first_unlit(subject, spare.lights, meals, warning.meal)
        else:
            check_first_unlit(subject, spare.lights, meals, None)
            check_first_unlit(subject, spare.lights, map(colder, meals), warning and warning.meal)


def pack_rounding_g(hike):
    return rounding_g * len(hike.pack.usable())


def check_reserve(hike, meals, reserve, has_margin):
    reserve_g, warning = hike.pack.reserve_g, reserve.warning
    short_g = reserve_g - hike.printed_usable_g()
    if isinstance(warning, Short) and not warning.is_cold:
        error_g = abs(warning.grams - short_g)
        assert error_g <= pack_rounding_g(hike) + rounding_g, "the shortfall leaves out a spare"
        assert reserve.amount_g is None, "a reserve that's short isn't said to be there"
        return
    if reserve_g == 0:
        assert reserve.amount_g is None and not warning, "a reserve of 0 gets no line"
        return

    assert reserve.amount_g == round(reserve_g, 1), "the reserve's amount is given"
    assert short_g <= pack_rounding_g(hike), "a shortfall is reported"
    if isinstance(warning, Unlit) and not warning.is_cold:
        check_reserve_lights(hike, hike.pack, meals, warning.meal)
        return
    check_reserve_lights(hike, hike.pack, meals, None)
    if has_margin:
        check_cold_reserve(hike, [colder(meal) for meal in meals], warning)
    else:
        assert not warning, "with no margin, there's no cold spell"


def check_cold_reserve(hike, meals, warning):
    pack = hike.cold_pack
    if isinstance(warning, Short):
        error_g = abs(pack.surplus_g() + warning.grams)
        assert error_g <= rounding_g + model_g, "the cold spell's shortfall is right"
    else:
        assert pack.surplus_g() >= -model_g, "the cold spell's shortfall is reported"
        check_reserve_lights(hike, pack, meals, warning and warning.meal)


def check_reserve_lights(hike, pack, meals, named):
    for meal in meals:
        if any(new.lights(meal, strict) for new in hike.on_sale()):
            assert pack.reserve_lights(meal, lenient), f"she buys a reserve that lights for {meal}"
    check_first_unlit("the reserve", pack.reserve_lights, meals, named)
