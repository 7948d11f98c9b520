# Notes

## Open questions about the spec
There are none.

## Rules that must always hold
1. If I'm told that a meal gets cooked, the pressure lasts until its water is ready.
2. My reserve is never planned for use, and never left behind.
3. Each canister keeps its own blend. A meal starts from what the last one left in it, and no gas appears or moves between canisters.
4. I only buy whole, full canisters, at a resupply stop that sells them.
5. I'm not told to go without a meal that a canister in my pack could cook.
6. Burning chills a canister, unless the air and the flame warm it by more. It loses its most volatile fuel first.
7. If my reserve wouldn't light for some meal of a leg, I'm told so, or that I'm short of it.
8. I never go without a meal just so that my reserve will light.
9. The plan never takes a canister above 50 °C without warning me.
10. If I'm told that no meal is at risk, following the plan through the cold spell cooks every meal that it promised, without burning my reserve.
11. Asking for a margin never gives me a plan that cooks fewer meals.
12. If I warm that canister to the temperature that I'm given, its pressure lasts until the water is ready, and it never goes above 50 °C.
13. Being told how to cook a missed meal never changes my plan.
14. I don't miss cold meals because my better gas went on warm ones that my weaker gas could have cooked.
15. If a spare wouldn't light for some meal of a leg, I'm told so.

## Other rules
The owner has settled these:
- The reserve is grams, a spare canister, or both. `reserve_g` stays in the pack as a whole. A canister that's marked `reserve` is never lit, and doesn't count toward it.
- No meal is skipped to save gas for later ones.
- Prices play no part, so a well-filled canister may be left behind.
- A canister rewarms between meals, so pots that are heated back to back are entered as one meal.
- The last gram in a canister counts.
- The reserve lights for a meal, cooked or not, if the canisters that would light there hold `reserve_g` between them. They're taken as they are at the end of the leg, without any spare, at the meal's altitude and its `canister_c` or else its air. A reserve of 0 always lights.
- A leg's report ends by naming the first meal for which the reserve wouldn't light. A pack that's short of the reserve gets the line that says so instead.
- Each spare, in order of number, gets a line that names the leg's first meal, cooked or not, for which it wouldn't light, at the meal's altitude and its `canister_c` or else its air. Only if there's none is it judged in the cold spell. These lines follow what's left at the end, and come before any other warning about the reserve. They change no other line, nor the plan or the exit code.
- Plans go by the most meals cooked, then the fewest at risk, then the fewest for which the reserve wouldn't light, then the fewest for which it wouldn't light in the cold spell, then weight, then canisters bought. Whether a meal may be cooked depends on the reserve's grams alone.
- A cooked meal whose canister is ever above 50 °C, its start included and before rounding, gets a warning with its highest temperature. That changes neither the plan nor the exit code.
- A missed meal says what a full canister would do, for each kind that's been on sale by that day, in the order of `canisters`.
- `--steps` has no lines about the reserve or a spare lighting, overheating, new canisters or warming.
- A day's margin is its `colder_c`, or else `--colder`, or else 0. Both are whole numbers from 0 to 30. A meal that would be refused if its air were that much colder is bad input. If no day has a margin above 0, there's no cold spell.
- The cold spell follows the same plan, with each meal's air lower by its margin. She buys, leaves and uses the same canisters, each of which keeps its own cold-spell gas, and doesn't try a meal that the plan misses. `water_c` and any `canister_c` stay as entered.
- A cooked meal is at risk if its canister can't cook it in the cold spell, or could only by burning reserve. That canister's cold-spell gas then burns in the entered air, until the water is ready or the burn fails, whatever that leaves of the reserve.
- If any day has a margin, the report's second line counts the meals at risk. Each leg lists its own after any missed meals, with the first temperature that fails, going down from the entered air by whole degrees, and what each canister that she may light would do in the cold spell.
- A leg that gets neither warning about the reserve ends with the cold spell's, if that has one. All other lines, and `--steps`, show the entered weather.
- The exit code is 4 if every meal is cooked but some are at risk.
- The cold spell brings no purchase on a leg with no meals, even if its pack is short of the reserve there, and no warnings of heat of its own.
- A missed meal's last line names the lowest whole `canister_c` at which a canister would cook it, and on a tie, the canister with the lowest number. That's above the temperature that it starts at now, and at most 35 °C. Each canister has the gas that the plan leaves it at that meal, and the air, water and snow are as entered, whatever the margin. If nothing works, there's no line.
- Only if no canister in her pack can be warmed to cook a missed meal are those that she's told to leave at that leg's own stop tried, each as though she'd kept it, with the gas that it was left with, and by the same rules. The line then tells her to keep it, and the plan stays as it is.
- She's never told to warm a spare, or to burn any of her reserve.
- A warming whose burn would ever be above 50 °C doesn't work, so the line names the lowest that does, on any canister.
- A temperature beyond the vapor pressure data doesn't work for warming, and isn't bad input.

These were decided here:
- A plan's weight is the canisters' weight at the start of each leg, times its days.
- A meal that isn't cooked uses no gas, since she knows not to try it.
- A canister that's only carried gets no warning of heat, even in air above 50 °C.
- A meal is cooked on one canister. If she enters it as two meals, the plan may or may not swap canisters between them.
- Snow is at the air's temperature, or 0 °C if that's lower.
- Vapor pressure is never extrapolated. A file is refused if any fuel's data doesn't reach a meal's starting temperature, and a burn that then leaves the data doesn't count as cooked.
- Canisters, even empty ones, are only left behind at a stop, and are then gone for good. An empty one can be left even if the pack is short of the reserve.
- A stop never runs out of what it sells.
- From the first stop that sells gas, the plan buys enough to carry the reserve. Before that, the report says if the pack is short of it.
- The report gives the temperature down to which each canister still lights, or says that the data ends first.
- A part-used canister's blend is estimated by boiling a full one down at its `at_c`.
- A margin on a day with no meals still brings the report's second line.
- In the cold spell, the reserve is judged for every meal of a leg, cooked or not, as it is in the entered weather.
- `--steps` exits with the same code as the plan does, even 4.
- She's only told to warm a canister to a temperature that she could enter as `canister_c`. So every fuel's data has to reach it, even that of a fuel which isn't in the canister.
