# Notes

## Open questions about the spec
- **Is "the chosen reserve" an amount of gas, or a canister?** She can choose either or both. `reserve_g` is an amount that stays in the pack as a whole, and not in each canister. A canister that's marked `reserve` is never lit, and doesn't count toward that amount.
- **Should a meal be skipped to save gas for later ones?** It isn't, since the program can't tell which meals matter most. She can take a meal out of the file and run it again.
- **What makes one plan better than another?** More meals cooked, then less weight carried (the canisters' weight at the start of each leg, times its days), then fewer canisters bought. The spec gives no prices.

## Rules that must always hold
1. If I'm told that a meal gets cooked, the pressure lasts until its water is ready.
2. My reserve is never planned for use, and never left behind.
3. Each canister keeps its own blend. A meal starts from what the last one left in it, and no gas appears or moves between canisters.
4. I only buy whole, full canisters, at a resupply stop that sells them.
5. I'm not told to go without a meal that a canister in my pack could cook.
6. A burning canister chills, and loses its most volatile fuel first.
