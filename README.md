# Cold Stove Canister Forecast

`coldstove` plans the stove gas for a long hike. It tells you which meals your gas can really cook, which canister to use for each, and what to buy, keep or leave at each resupply stop.

Counting grams isn't enough, because a canister chills itself as it burns, and loses its propane first. It can have gas left and still give no flame on a cold morning. So the program simulates every burn of the hike.

## Plan a hike

Build the program, and run it on the example, which is an eight-day hike:

    stet build -o tmp/coldstove
    tmp/coldstove examples/high-route.json

The report has a part for each leg, which runs from one stop to the next. It begins:

    This plan cooks 9 of 10 meals, and buys 2 canisters.

    Days 1-3, from the start
      Carry 1 canister, weighing 260 g
        keep  #1 valley-230  120.0 g  5% propane, 95% butane

      Day  Meal         Air  Canister          Gas  Time  Chills to  Least pressure
        1  dinner     12 °C  #1 valley-230  10.7 g  5:03       4 °C          51 kPa
        2  breakfast   3 °C  #1 valley-230   7.5 g  5:08      -3 °C          22 kPa
        2  dinner      8 °C  #1 valley-230  10.5 g  6:12       0 °C          30 kPa
        3  breakfast  -4 °C  NOT COOKED

      Day 3, breakfast, isn't cooked
        #1 valley-230 has 91.3 g of gas, but too little pressure to light
        To cook it, warm #1 valley-230 to 9 °C

      Left at the end, at 1,500 m
        #1 valley-230  91.3 g  2% propane, 98% butane  lights down to -3 °C
        Of that, 20.0 g is the reserve
      The reserve wouldn't light for day 3, breakfast

On day 3 the canister still holds 91 g, but it's nearly all butane, and won't light at -4 °C. A missed meal uses no gas. The later legs tell you to leave that canister and buy winter gas.

To plan your own hike, copy [the example](examples/high-route.json), and put in your own gear and days, since its figures are only typical ones. There are two options:

    tmp/coldstove examples/high-route.json --colder 5   # Plan for air that might be 5 °C colder.
    tmp/coldstove examples/high-route.json --steps 6    # Show day 6's burns in place of the plan.

| Exit code | What it means |
|-|-|
| 0 | Every meal is cooked. |
| 1 | Some meal isn't cooked, as in the example. |
| 2 | The input is bad. |
| 3 | Some of the output was lost. |
| 4 | Every meal is cooked, but a cold spell puts some at risk. |

`--steps` exits with the same code as the plan does.

## The trip file

The file is JSON. Fields in brackets can be left out, and their defaults are in parentheses.

| Field | What it holds |
|-|-|
| `fuels` | For each: `name`, `molar_mass_g_mol`, `latent_heat_j_g`, the liquid's `specific_heat_j_g_k`, `heating_value_kj_g`, and `vapor_pressure_c_kpa`, a rising list of [°C, absolute kPa]. Take it some 25 °C below your coldest meal. |
| `canisters` | For each kind: `name`, `gas_g`, `empty_g`, `blend_percent` by mass, and [`air_warming_w_k`], the watts that it gets from the air for each degree that it's colder (0.3). |
| `stove` | `full_burn_g_min`, which it reaches at `full_burn_kpa`; `min_kpa`, below which the flame is no use; `efficiency_percent`, the share of the flame's heat that stays in the water; and [`heat_to_canister_percent`] (0). These pressures, and the report's, are above the air's. |
| [`reserve_g`] | The reserve, which is gas that has to stay in the pack (0). |
| [`pack`] | The canisters that you start with. For each: `canister`, its kind; [`used`], with `gas_left_g` and the temperature that it was used `at_c`; and [`reserve`], true for a spare that's never to be lit. |
| `days` | For each: `altitude_m`, `temperature_c`, `meals`, [`colder_c`] and [`resupply`], with its `name` and the kinds that it `sells`. A stop comes before that day's meals. |
| a meal | `name`, and at least one of `water_ml` to boil, `snow_to_melt_g` and `snow_to_boil_g`. Also [`water_c`] (5), its own [`altitude_m`] and [`temperature_c`], and [`canister_c`] if you warm the canister first. |

## Allow for a cold spell

A margin says how much colder it might be, in whole degrees from 0 to 30. `--colder` gives one to every day, and a day's own `colder_c` replaces that, even without the option.

The cold spell is the same plan followed again, with each meal's air lower by its margin. Snow and the canister follow the air, but `water_c` and any `canister_c` stay as entered. A cooked meal is at risk if its canister can't cook it in the cold spell, or could only by burning the reserve. The plan tries to avoid that. Where it can't, it says where the risk begins, and what each canister would do:

      Day 2, breakfast, is at risk from 0 °C. At -2 °C:
        #1 valley-230 loses pressure at -5 °C after 3:14, with 49% of the heat delivered

Lines that aren't about a risk or the cold spell show the weather that you entered, as `--steps` does.

## Advice and warnings

**A missed meal** says why each of your canisters fails, and what a new one would do, for each kind that's been on sale so far. If warming a canister would cook it, the last line gives the lowest temperature that works, up to the 35 °C that your body can give. If none in your pack would do, it may tell you to keep one that the plan leaves at that leg's stop. The advice takes no account of later meals, so enter the temperature as the meal's `canister_c` and run again.

**The reserve or a spare** gets a warning if it wouldn't light for some meal of a leg, and the first such meal is named. You're also told if the pack is short of the reserve. To light only means to give a first flame, which may not last until the water is ready.

**A canister that goes above 50 °C** in a meal gets a warning, with its highest temperature. The meal still counts as cooked.

## The limits of the model

The model is of an upright steel canister, which gives off vapor. The blend's pressure follows Raoult's law, and the flow goes as the square root of that pressure, up to the stove's full rate. Evaporation cools the canister, and the air and the flame warm it. Altitude sets the air's pressure and water's boiling point.

Each meal starts with a canister that's back at the air's temperature, unless you give `canister_c`. So enter pots that you heat back to back as one meal, or the forecast will be too hopeful.

The model leaves out wind, the extra heat that a pot loses over a slow flame, and the last gram or so of vapor that a canister never gives up. It hasn't been compared with a real stove. The plan spends weak gas first, so some meals will be close calls. Use `--colder` if you doubt the weather, and raise `min_kpa` and lower `efficiency_percent` if you doubt the stove.

## The limits of the search

The plan aims to cook the most meals, then to have the fewest at risk, then to have a reserve that lights for the most meals, first in the entered weather and then in the cold spell, then to carry the least weight, and then to buy the fewest canisters. It saves your own canisters for what no shop's gas can do. The top of [src/planner.stet](src/planner.stet) says how it searches.

The search doesn't try everything, so a better plan may exist:
- A pack with next to no gas to spare can miss a meal that some plan would cook. Of some 2,000 trial packs that were known to be enough, most of them only just, five missed one to three meals.
- You may carry more than you have to. A canister that's saved for a meal or for the reserve cooks nothing else until then, and the search doesn't try every choice of which one to save.
- You may be told to buy a canister that you could have done without.
- Price plays no part, so you may be told to leave a full canister and buy a weaker one that's a few grams lighter.

Six months of meals take a few seconds. Missed meals or a reserve that wouldn't light can make that two to three times as long, and a margin two to four times. Six months on 20 or 30 canisters, with no stop, take about 10 s on four cores, or 40 s with a margin.

## What's proved

`stet prove` proves these, whatever plan the search suggests:
- **A cooked meal.** Its canister has gas, and the stove's least pressure, at every step from an unheated pot until the water is ready. Each step draws about a 2,000th of a full canister at most, and the pot gains just the stove's share of its heat.
- **A missed meal.** No canister that you may light, with the gas that the plan has left in it, could cook it without burning the reserve. The reason that's recorded for each is true.
- **Your canisters.** Each burn starts from the blend that its canister was last left with. No canister gains fuel, or changes while it isn't lit. You only buy full ones, at a stop that sells them. You only leave one at a stop, and it never comes back.
- **The reserve.** No meal or stop takes the pack below the reserve, or further below it. A spare is never lit or left behind.
- **The cold spell.** It follows the same plan, and tries just the meals that the plan cooks. Each canister keeps its own cold-spell gas. A meal is at risk just when its burn there dies or needs the reserve, and that gas then burns in the entered air instead. If no meal is at risk, each promised meal is cooked in the cold, and the whole reserve is in the pack after it. Leaving a canister at a later stop can still make that pack short.
- **A warming.** From that temperature, with the gas that the plan leaves it, the canister cooks the meal, leaves the reserve and is never above 50 °C. It isn't a spare. It's the lowest whole temperature that works for any canister in your pack, and a tie goes to the lowest number. That only counts temperatures above the canister's present one, up to 35 °C and within every fuel's data. Only if none works is it chosen in the same way among those that you leave at that leg's stop. If none is found, none works in either place. This is for the plan as it stands. Entering the temperature makes a new plan, which may still miss the meal.
- **The checks behind the warnings.** A reserve or a spare only passes if it lights for every meal that it's checked against. Otherwise the check gives the shortfall, or the first meal that fails. A burn is flagged just when its canister is ever above 50 °C, with its highest temperature. A canister lights at its "lights down to" temperature, and not a degree lower.

The compiler also checks that only the report looks for a warming, so that advice can't change the plan.

Nothing proves that a plan is the best one, or even a good one. It's only proved to miss no more meals than a first plan, which the search makes without the margin, or if there's none, without trying for a reserve that lights.

The proofs begin with the trip as it was read, and end before the report is put into words. They share the program's formulas for the physics, so they don't show that those are right. Nor do they rule out a crash, or a run that never ends.

## What's only tested

`stet test --scripts` tests these:
- **The physics** is compared with handbook values, answers worked by hand and two other models.
- **The search** has to do as well as trying every plan on small trips, and the forecast has to do what it planned. It has to cook every meal on 61 hikes whose packs are known to be enough, and on 16 more, to carry no more than if you set spares aside by hand. That asking for a margin cooks no fewer meals than a run without one is only tested, too.
- **Reading the file, printing the report and the exit code** are tested. That includes running the checks on every leg, spare and meal, printing the warming, and saying what a new canister would do and where a risk begins. The scripts check the reports of some 350 short hikes and five long ones against the rules in [NOTES.md](NOTES.md), with a model that reads the file for itself.
- **A trip with extreme numbers** has to be refused or forecast, with no crash.

The file's ranges and names, and that its vapor pressure data reaches each meal's starting temperature, are checked on each run.
