# Notes

## Open questions about the spec
There are none.

## Rules that must always hold
1. If I'm told that a meal gets cooked, the pressure lasts until its water is ready.
2. My reserve and my spares are never planned for use, and never left behind.
3. Each canister keeps its own blend. A meal starts from what the last one left in it, and no gas appears or moves between canisters.
4. Burning chills a canister, unless the air and the flame warm it by more. It loses its most volatile fuel first.
5. I only buy whole, full canisters, at a resupply stop that sells them.
6. I'm not told to go without a meal that a canister in my pack could cook, even to save gas for later ones.
7. I don't miss cold meals because my better gas went on warm ones that my weaker gas could have cooked.
8. I never go without a meal just so that my reserve will light, or because I asked for a margin.
9. If my reserve or a spare wouldn't light for some meal of a leg, I'm told so. For the reserve, I may be told instead that I'm short of it.
10. The plan never takes a canister above 50 °C without warning me.
11. If I'm told that no meal is at risk, following the plan through the cold spell cooks every meal that it promised, without burning my reserve.
12. If I warm a canister as I'm told to for a missed meal, its pressure lasts until the water is ready, and it never goes above 50 °C. Being told so never changes my plan.

## Other rules
Meals:
- A meal is cooked on one canister. If she enters it as two meals, the plan may or may not swap canisters between them.
- Snow is at the air's temperature, or 0 °C if that's lower.
- Vapor pressure is never extrapolated. A file is refused unless every fuel's data reaches each meal's starting temperature, and a burn that then leaves the data doesn't count as cooked.
- A part-used canister's blend is estimated by boiling a full one down at its `at_c`.

Stops and weight:
- A stop never runs out of what it sells.
- A plan's weight is the canisters' weight at the start of each leg, times its days.
- From the first stop that sells gas, the plan buys enough to carry the reserve. An empty canister can be left at a stop even if the pack is short of it.

The reserve and spares:
- A spare doesn't count toward `reserve_g`. Whether a meal may be cooked depends on those grams alone, and not on whether they would light.
- The reserve lights for a meal if the canisters that would light there, as they are at the end of the leg, hold `reserve_g` between them. A reserve of 0 always lights.
- The reserve and each spare are judged for every meal of a leg, cooked or not, at the meal's altitude and its `canister_c` or else its air. Each gets one warning at most: a shortfall comes before not lighting, and the cold spell only counts if the entered weather gives no warning.
- Those warnings end the leg, with the spares' first, in order of number.

The cold spell:
- There's a cold spell just when some day has a margin above 0, even a day with no meals. The report's second line then counts the meals at risk.
- A meal that would be refused if its air were lower by its margin is bad input.
- A meal at risk burns its canister's cold-spell gas in the entered air, whatever that leaves of the reserve.
- Nothing is bought or kept for the cold spell on a leg with no meals, even if its pack is then short of the reserve.
- A leg lists its meals at risk after its missed meals. Each has the first temperature that fails, going down from the entered air by whole degrees.

The rest of the report:
- A missed meal lists the new canisters in the order of `canisters`.
- A warming is worked out with the air, water and snow as entered, whatever the margin. It has to be one that she could enter as `canister_c`, so every fuel's data has to reach it, even that of a fuel which isn't in the canister. A temperature beyond the data is passed over, and isn't bad input.
- Only a cooked meal gets a warning of heat, in the entered weather, and its temperature is compared before it's rounded. A canister that's only carried gets none, even in air above 50 °C.
- If the data ends before a canister stops lighting, the report says so in place of "lights down to".
