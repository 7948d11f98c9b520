# Notes

## Open questions about the spec
None.

## Rules that must always hold
1. If I'm told that a meal gets cooked, the pressure lasts until its water is ready.
2. My reserve is never planned for use, and never left behind.
3. Each canister keeps its own blend. A meal starts from what the last one left in it, and no gas appears or moves between canisters.
4. I only buy whole, full canisters, at a resupply stop that sells them.
5. I'm not told to go without a meal that a canister in my pack could cook.
6. Burning chills a canister, unless the air and the flame warm it by more. It loses its most volatile fuel first.
7. If my reserve wouldn't light for some meal of a leg, I'm told so, or that I'm short of it.
8. I never go without a meal just so that my reserve will light.
9. The plan never takes a canister above 50 °C without warning me.

## Other rules
The owner has settled these:
- The reserve is grams, a spare canister, or both. `reserve_g` stays in the pack as a whole. A canister that's marked `reserve` is never lit, and doesn't count toward it.
- No meal is skipped to save gas for later ones.
- Prices play no part, so a well-filled canister may be left behind.
- A canister rewarms between meals, so pots that are heated back to back are entered as one meal.
- The last gram in a canister counts.
- The reserve lights for a meal, cooked or not, if the canisters that would light there hold `reserve_g` between them. They're taken as they are at the end of the leg, without any spare, at the meal's altitude and its `canister_c` or else its air. A reserve of 0 always lights.
- A leg's report ends by naming the first meal for which the reserve wouldn't light. A pack that's short of the reserve only gets the line that says so.
- Plans go by the most meals cooked, then the fewest meals for which the reserve wouldn't light, then weight, then canisters bought. Whether a meal may be cooked depends on the reserve's grams alone.
- A cooked meal whose canister is ever above 50 °C, its start included and before rounding, gets a warning with its highest temperature. That changes neither the plan nor the exit code.
- A missed meal says what a full canister would do, for each kind that's been on sale by that day, in the order of `canisters`.
- `--steps` has no lines about the reserve lighting, overheating or new canisters.

These were decided here:
- A plan's weight is the canisters' weight at the start of each leg, times its days.
- A meal that isn't cooked uses no gas, since she knows not to try it.
- A canister that's only carried gets no warning of heat, even in air above 50 °C.
- A meal is cooked on one canister. If she enters it as two meals, the plan may or may not swap canisters between them.
- Snow is at the air's temperature, or 0 °C if that's lower.
- Vapor pressure is never extrapolated. A file is refused if any fuel's data doesn't reach a meal's starting temperature, and a burn that then leaves the data doesn't count as cooked.
- Canisters, even empty ones, are only left behind at a stop, and are then gone for good. An empty one can be left even if the pack is short of the reserve.
- A stop never runs out of what it sells.
- From the first stop that sells gas, the plan buys enough to carry the reserve. Before that, the report says if the pack is short of it.
- The report gives the temperature down to which each canister still lights, or says that the data ends first.
- A part-used canister's blend is estimated by boiling a full one down at its `at_c`.
