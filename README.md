# Cold Stove Canister Forecast

A gas canister chills itself as it burns, and loses its propane first, so it can have gas left and still give no flame on a cold morning. `coldstove` simulates every burn of a hike. It says which meals get cooked, which canister to use for each, and what to buy, keep or leave at each resupply stop.

    stet build -o tmp/coldstove
    tmp/coldstove examples/high-route.json              # the plan
    tmp/coldstove examples/high-route.json --steps 6    # day 6's burns, as they go
    tmp/coldstove examples/high-route.json --colder 5   # a plan for when it might be 5 °C colder

The plan begins:

    This plan cooks 9 of 10 meals, and buys 2 canisters.

    Days 1-3, from the start
      Carry 1 canister, weighing 260 g
        keep  #1 valley-230  120.0 g  5% propane, 95% butane

      Day  Meal         Air  Canister          Gas  Time  Chills to  Least pressure
        1  dinner     12 °C  #1 valley-230  10.7 g  5:03       4 °C          51 kPa
        2  breakfast   3 °C  #1 valley-230   7.5 g  5:08      -3 °C          22 kPa
        2  dinner      8 °C  #1 valley-230  10.5 g  6:12       0 °C          30 kPa
        3  breakfast  -4 °C  NOT COOKED

      Day 3, breakfast, isn't cooked
        #1 valley-230 has 91.3 g of gas, but too little pressure to light
        To cook it, warm #1 valley-230 to 9 °C

A missed meal's last line gives the lowest whole temperature, up to the 35 °C or so that your body can give, at which a canister in your pack would cook it without burning the reserve or ever going above 50 °C. If there's none, there's no line. The meal still counts as missed. **The line takes no account of later meals, so enter that temperature as the meal's `canister_c` and run again.**

If nothing in your pack can be warmed to cook it, the canisters that you're told to leave at that leg's own stop are tried too, by the same rules. The plan stays as it is:

        To cook it, keep #1 winter-230 and warm it to -19 °C

Once you've passed a shop, a missed meal also says what a full canister would do, for each kind that's been on sale:

        A new winter-110 loses pressure at -24 °C after 6:18, with 17% of the heat delivered

Your reserve lights for a meal if the canisters that would light there, as they are at the end of the leg, hold `reserve_g` between them. A spare doesn't count. If it wouldn't light, the leg ends by naming the first such meal:

      The reserve wouldn't light for day 3, breakfast

Before that, each spare that wouldn't light gets a line of its own, with the first such meal, cooked or not. Only a spare that lights for them all is judged in the cold spell:

      In a cold spell, reserve #2 winter-110 wouldn't light for day 2, breakfast
      Reserve #3 valley-230 wouldn't light for day 2, breakfast

If a meal takes its canister above 50 °C, or starts with it that hot, the meal still counts as cooked, but you're warned:

      Day 1, dinner, overheats #1 winter-110, to 59 °C

It exits with 0 if every meal is cooked, 1 if any isn't, 2 for bad input and 3 if output was lost. In place of 0, it exits with 4 if a cold spell puts a meal at risk.

## A cold spell

`--colder DEGREES` says how much colder it might be, and a day's own `colder_c` replaces that, even without the option. Both are whole numbers from 0 to 30. The cold spell is the same plan followed again, with each meal's air lower by its margin. Snow and the canister follow the air, but `water_c` and any `canister_c` stay as entered.

A cooked meal is at risk if its canister can't cook it in the cold spell, or could only by burning reserve. The report's second line counts those meals, and each leg says where their risk begins, and what each canister would do in the cold spell:

      Day 1, dinner, is at risk from 1 °C. At -2 °C:
        #1 valley-230 loses pressure at -6 °C after 4:39, with 52% of the heat delivered
        #2 winter-110 has the water ready after 5:08

Each canister keeps its own cold-spell gas. The cold may not come, so for a meal at risk, that gas burns in the entered air instead. A leg with no other warning about `reserve_g` may end with one of these:

      In a cold spell, the reserve wouldn't light for day 1, dinner
      In a cold spell, the pack is 0.3 g short of the reserve

Apart from a spare's warning, all the other lines, including warnings of heat, and `--steps`, show the plan in the entered weather.

## The trip file

Start from a copy of [examples/high-route.json](examples/high-route.json), whose figures are only typical ones. Fields in brackets can be left out.

| Field | What it holds |
|-|-|
| `fuels` | For each: `name`, `molar_mass_g_mol`, `latent_heat_j_g`, the liquid's `specific_heat_j_g_k`, `heating_value_kj_g`, and `vapor_pressure_c_kpa`, a rising list of [°C, absolute kPa]. Take it some 25 °C below your coldest meal. |
| `canisters` | For each kind: `name`, `gas_g`, `empty_g`, `blend_percent` by mass, and [`air_warming_w_k`], the watts that it gets from the air for each degree that it's colder (0.3). |
| `stove` | `full_burn_g_min`, which it reaches at `full_burn_kpa`; `min_kpa`, below which the flame is no use; `efficiency_percent`, the share of the flame's heat that stays in the water; and [`heat_to_canister_percent`] (0). These pressures, and the report's, are above the air's. |
| [`reserve_g`] | Gas that has to stay in the pack (0). |
| [`pack`] | The canisters that you start with. For each: `canister`, its kind; [`used`], with `gas_left_g` and the temperature that it was used `at_c`; and [`reserve`], true for a spare that's never to be lit. |
| `days` | For each: `altitude_m`, `temperature_c`, `meals`, [`colder_c`] and [`resupply`], with its `name` and the kinds that it `sells`. A stop comes before that day's meals. |
| a meal | `name`, and at least one of `water_ml` to boil, `snow_to_melt_g` and `snow_to_boil_g`. Also [`water_c`] (5), its own [`altitude_m`] and [`temperature_c`], and [`canister_c`] if you warm the canister first. |

## The model

It's for an upright steel canister, which gives off vapor. The blend's pressure follows Raoult's law, and the flow goes as the square root of that pressure, up to the stove's full rate. Evaporation cools the canister, and the air and the flame warm it. Altitude sets the air's pressure and water's boiling point.

Each meal starts with a canister that's back at the air's temperature, unless you give `canister_c`. So enter pots that you heat back to back as one meal, or the forecast will be too hopeful.

It leaves out wind, the extra heat that a pot loses over a slow flame, and the last gram or so of vapor that a canister never gives up. It hasn't been compared with a real stove. The plan spends weak gas first, so some meals will be close calls: use `--colder` if you doubt the weather, and raise `min_kpa` and lower `efficiency_percent` if you doubt the stove.

## The search, and its limits

The plan aims to cook the most meals, then to have the fewest at risk, then to have a reserve that lights for the most meals, first in the entered weather and then in the cold spell, then to carry the least weight, and then to buy the fewest canisters.

If its lightest plan would use up your own canisters before meals that no shop's gas can cook, it saves them for those meals alone, and it does the same if only they would take a meal out of risk. If only they would light as the reserve, it saves just enough of them, and the rest may cook. It first spends the gas with the least pressure. If that costs you anything, it tries again, and spends the gas that could do least for the meals to come.

The search doesn't try everything, so a better plan may exist:
- A pack with next to no gas to spare can still miss a meal that some plan would cook. Of some 2,000 trial packs that were known to be enough, most of them only just, five missed one to three meals.
- A canister that's saved for a meal or for the reserve cooks nothing else until then, even if it has gas to spare. Nor does the search try every choice of which one to save. So you may carry more than you have to.
- It may buy a canister that you could have done without.
- Weight counts and price doesn't, so you may be told to leave a full canister and buy a weaker one that's a few grams lighter.

Six months of meals take a few seconds. That can be two to three times as long if the lightest plan misses meals or its reserve wouldn't light, and a margin makes it about two to four times as long. Hundreds of missed meals can add a few seconds. A very large pack is slower: six months on 20 or 30 canisters, with no stop, take about 10 s on four cores, or 40 s with a margin.

## What's proved, and what's tested

These are proved of the forecast that the report is given, whatever plan the search suggests:
- A meal only counts as cooked if the canister has gas, and the stove's least pressure, at every step until the pot has had the heat that it needs.
- A burn starts with an unheated pot, and skips no step. Each step draws at most a 2,000th of a full canister, before each fuel's share is rounded up to a microgram. The pot gains just the stove's share of the heat of the gas that was burned.
- Each burn starts from the blend that its canister was last left with, even across a stop, and leaves its last blend there. No canister ever gains fuel, or changes while it isn't lit. A missed meal uses no gas.
- A meal is only missed if no canister that you may light, with the gas that the plan has left in it, can cook it and spare the reserve. The reason that's recorded for each is true. A different plan might still have cooked that meal.
- No meal or stop takes the pack below the reserve, or further below it. A reserve canister is never used or left behind.
- A canister is only added at a stop that sells its kind, and is full.
- A canister is only left behind at a stop, and is then never used or carried again.

These are proved of the cold spell that the report is given:
- It buys, leaves and uses the same canisters as the plan, and tries just the meals that the plan cooks. Each burn starts from that canister's own cold-spell gas, even across a stop.
- A meal is at risk just when its canister's burn in the colder air dies or needs the reserve. That gas then burns in the entered air, until the water is ready or the burn dies.
- If no meal is at risk, each promised meal's burn lasts in the cold, and the whole reserve is in the pack after it. Leaving a canister at a later stop can still make the cold spell's pack short, on a leg with no cooked meal.

These are proved of the checks that the report makes:
- At the altitude shown, a canister lights at its "lights down to" temperature, and has no flame one degree lower.
- A reserve only passes if it lights for every meal that it's checked against. Otherwise the check gives the shortfall, or if there's none, the first meal for which it wouldn't light.
- A spare only passes if it lights for every meal that it's checked against, in the cold spell too. Otherwise the check gives the first meal for which it wouldn't light, or if there's none, the first in the cold spell.
- A burn is flagged just when its canister is above 50 °C at the start or after some step, and the figure is its highest temperature.

To light only means that a burn would begin with a flame. A canister or a reserve that lights may still lose pressure before the water is ready.

These are proved of the warming that's found for a missed meal:
- From that temperature, with the gas that the plan leaves it at that meal, the canister's pressure lasts until the water is ready, and it's never above 50 °C. It isn't a spare, and the whole reserve is left.
- It's the lowest whole temperature that works for any canister that you may light, and on a tie, the canister with the lowest number. This only counts temperatures that are above the canister's present one, at most 35 °C, and within every fuel's data.
- Only if none works in your pack, it's chosen in the same way among the canisters that you leave at that leg's stop, each with the gas that it was left with. Such a burn takes nothing from the pack that holds your reserve. If none is found, none works in either place.

That's for the plan as it stands. Entering the temperature makes a new plan, which may use the canister earlier and still miss the meal. Looking for a warming never changes the plan, since the compiler checks that only the report does it.

Nothing proves that a plan is the best one, or even a good one. Just two things are proved of how it's chosen:
- With no margin, it misses no more meals than a first plan, which the search makes without trying for a reserve that lights.
- With a margin, it misses no more meals than a first plan, which the search makes with the margin taken away. That this is the plan you'd get by not asking for a margin is only tested.

The proofs begin with the trip as it was read, and end before the report is put into words. They share the program's formulas for the physics, so they don't show that those are right. Nor do they rule out a crash, or a run that never ends.

These are only tested:
- The physics: pressure, each fuel's share of the vapor, the heat that's needed, time, cooling, losing the most volatile fuel first, and the blend of a part-used canister. The tests use handbook values, answers worked by hand and two other models.
- The search: that it buys enough for the meals, to take them out of risk and for a reserve that lights, that it saves your own gas for the meals and the reserve that need it, that the forecast does what it planned, and that on small trips it does as well as trying every plan. That your better gas isn't wasted on warm meals is tested on 61 hikes whose packs are known to be enough. On 16 more, saving gas for the reserve has to be no heavier than setting spares aside by hand.
- Reading the file, printing the report, and the exit code. That includes running those checks on every leg, spare and cooked meal, printing their warnings, saying what a new canister would do, printing the warming that was found, and under a meal at risk, where the risk begins and what each canister would do. The scripts in test/ check the printed plans of two six-month hikes, three of six weeks or more and 350 short ones, most of them with a margin too, against the rules, and against a model that reads the file for itself. Another runs six months in which every meal is missed.
- That a trip with extreme numbers is refused or forecast, with no crash.

The file's ranges and names, and that its vapor pressure data reaches each meal's starting temperature, in the cold spell too, are checked on each run.
