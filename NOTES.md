# Notes

## Open questions about the spec
- **Is "the chosen reserve" an amount of gas, or a canister?** She can choose either or both. `reserve_g` is an amount that stays in the pack as a whole, and not in each canister. A canister that's marked `reserve` is never lit, and doesn't count toward that amount.
- **Should a meal be skipped to save gas for later ones?** It isn't, since the program can't tell which meals matter most. She can take a meal out of the file and run it again.
- **What makes one plan better than another?** More meals cooked, then less weight carried (the canisters' weight at the start of each leg, times its days), then fewer canisters bought. The spec gives no prices, so a plan may leave a well-filled canister behind to save weight.

## Rules that must always hold
1. If I'm told that a meal gets cooked, the pressure lasts until its water is ready.
2. My reserve is never planned for use, and never left behind.
3. Each canister keeps its own blend. A meal starts from what the last one left in it, and no gas appears or moves between canisters.
4. I only buy whole, full canisters, at a resupply stop that sells them.
5. I'm not told to go without a meal that a canister in my pack could cook.
6. A burning canister chills, and loses its most volatile fuel first.

## Other rules
- A meal that isn't cooked uses no gas, since she knows not to try it.
- A meal is cooked on one canister. To swap partway, she enters it as two meals.
- A canister is back at the air's temperature by the next meal. Snow is at the air's temperature, or 0 °C if that's lower.
- Vapor pressure is never extrapolated. A file is refused if any fuel's data doesn't reach a meal's starting temperature, and a burn that then leaves the data doesn't count as cooked.
- Canisters, even empty ones, are only left behind at a stop, and are then gone for good. An empty one can be left even if the pack is short of the reserve.
- A stop never runs out of what it sells.
- From the first stop that sells gas, the plan buys enough to carry the reserve. Before that, the report says if the pack is short of it.
- The reserve amount may be weak gas. The report gives the temperature down to which each canister still lights, or says that the data ends first.
- A part-used canister's blend is estimated by boiling a full one down at its `at_c`.
