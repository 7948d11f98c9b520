# Notes

## Open questions about the spec
- **Is "the chosen reserve" an amount of gas, or a canister?** She can choose either or both. `reserve_g` is an amount that stays in the pack as a whole, and not in each canister. A canister that's marked `reserve` is never lit, and doesn't count toward that amount.
- **Should a meal be skipped to save gas for later ones?** It isn't, since the program can't tell which meals matter most. She can take a meal out of the file and run it again.
- **What makes one plan better than another?** More meals cooked, then less weight carried (the canisters' weight at the start of each leg, times its days), then fewer canisters bought. The spec gives no prices, so a plan may leave a well-filled canister behind to save weight.
- **Should she be able to say that one burn follows straight on from another?** She can't, so a canister always rewarms between meals. Boiling 900 g of snow on a winter-110 at -10 °C and 2,000 m fails, but two meals of 450 g both count as cooked on that canister, which only holds if she waits between them. The alternative is a field that marks a meal as following at once.
- **Should the reserve have to light in that leg's weather?** It needn't, so for a leg at -10 °C the plan may buy pure butane as the reserve, because it weighs less. The alternative is to count only gas that lights at the leg's coldest meal.
- **Should a missed meal say why the shop's canisters wouldn't do?** It only lists those that she carries. If none on sale could cook it, even because the vapor pressure data is too short, the report may say to buy nothing, and then just "There's no canister to use".
- **Should the last gram in a canister count?** It does, so a meal can count as cooked with 0.1 g left, though a real canister keeps about a gram of vapor. `reserve_g` doesn't prevent that if another canister holds the reserve. The alternative is an unusable amount for each kind.
- **Should a canister that gets too hot be flagged?** It isn't. With `heat_to_canister_percent` at 3 and data that goes high enough, a burn that takes it to 80 °C counts as cooked, and only `--steps` shows that.

## Rules that must always hold
1. If I'm told that a meal gets cooked, the pressure lasts until its water is ready.
2. My reserve is never planned for use, and never left behind.
3. Each canister keeps its own blend. A meal starts from what the last one left in it, and no gas appears or moves between canisters.
4. I only buy whole, full canisters, at a resupply stop that sells them.
5. I'm not told to go without a meal that a canister in my pack could cook.
6. Burning chills a canister, unless the air and the flame warm it by more. It loses its most volatile fuel first.

## Other rules
- A meal that isn't cooked uses no gas, since she knows not to try it.
- A meal is cooked on one canister. If she enters it as two meals, the plan may or may not swap canisters between them.
- A canister is back at the air's temperature by the next meal. Snow is at the air's temperature, or 0 °C if that's lower.
- Vapor pressure is never extrapolated. A file is refused if any fuel's data doesn't reach a meal's starting temperature, and a burn that then leaves the data doesn't count as cooked.
- Canisters, even empty ones, are only left behind at a stop, and are then gone for good. An empty one can be left even if the pack is short of the reserve.
- A stop never runs out of what it sells.
- From the first stop that sells gas, the plan buys enough to carry the reserve. Before that, the report says if the pack is short of it.
- The reserve amount may be weak gas. The report gives the temperature down to which each canister still lights, or says that the data ends first.
- A part-used canister's blend is estimated by boiling a full one down at its `at_c`.
