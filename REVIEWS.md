# Reviews

Both bugs below have since been fixed, as have questions 1, 3 and 10. The owner has settled the other questions as the program stands.

## 2027-01-08, of 20ef8e9

One bug, in the search.

Tried, with nothing else wrong:
- Files that are cut short, doubled or piped in, repeated fields, names in other scripts, and the edges of the options.
- Some 90,000 short trips with extreme numbers, for crashes, and 1,500 new ones against the tests' second model.
- Some 26,000 trips run again with the pack reversed, less on sale or one canister fewer, and the short ones with the advised warming too. A few plans were heavier than they had to be, and three long trips missed one meal more with the pack in one order than in the other.
- Six months with 12 kinds on sale, snow to melt and a margin, which took 10 s at most.
- Some 3,500 trips made of a warm part and a cold part, each with canisters that are known to be enough. These found the bug.

### Bug: the plan burns her cold-weather gas on warm days, and then misses meals that her pack could cook

She has two canisters of valley gas and two of isobutane, for ten warm days and then ten of frost:

    import json
    trip = json.load(open("examples/high-route.json"))
    trip["canisters"].append({"name": "iso-230", "gas_g": 230, "empty_g": 150,
                              "air_warming_w_k": 0.45, "blend_percent": {"isobutane": 100}})
    trip["reserve_g"] = 0
    trip["pack"] = [{"canister": name} for name in ["valley-230"] * 2 + ["iso-230"] * 2]
    meals = [{"name": name, "water_ml": 1000} for name in ["breakfast", "lunch", "dinner"]]
    trip["days"] = [{"altitude_m": 2000, "temperature_c": celsius, "meals": meals}
                    for celsius in [15] * 10 + [-4] * 10]
    print(json.dumps(trip))

**The right answer** is 60 of 60 meals and exit code 0, by using the valley gas while it's warm and the isobutane in the frost. The program agrees that this works: it cooks 30 of 30 for each half alone, on that half's two canisters. It even cooks all 60, buying nothing, if day 1 is given a stop that sells nothing.

**The program** says "This plan cooks 50 of 60 meals", and exits with 1. It cooks 12 of the warm meals on isobutane, and so she has no hot meal from day 17's dinner on, with 157 g left in a valley canister that's too weak for them.

README.md allows that a better plan may exist. But this is no near miss: it's the very harm that SPEC.md sets out to prevent, and the plan that avoids it is the obvious one. Nor is it rare with these two gases. Of 900 such trips, with one to three canisters of each and a cold part from 2 to -6 °C, 220 missed meals. With this pack, meals of 500 and 700 ml each day, 26 warm days and 25 cold ones, it misses 28 of 102. The trips that were tried with only the example's three kinds missed none.

### For the owner to decide

These all look deliberate, or are gaps that README.md or NOTES.md names. Each uses the example's fuels, canisters and stove, with no reserve and at 2,000 m unless it says otherwise.

1. **The line on warming can lead to a dangerous burn, with no warning.** Take `heat_to_canister_percent` 4, data up to 100 °C, one winter-230, and 3,000 g of snow to boil at -25 °C and 1,500 m. She's told to warm it to -23 °C. Only a second run shows that the burn then reaches 94 °C. NOTES.md already asks about this.
2. **A reserve can pass, yet cook nothing.** It only has to give a first flame. With one winter-110, `reserve_g` 20 and four meals of 500 ml at -14 °C, there's no warning and the exit code is 0, though a fifth such meal would lose pressure. Should the reserve have to last through a meal?
3. **She can be told to leave the canister that warming would make work.** With a full winter-230, a stop that sells winter-110, and two meals of 500 ml at -22 °C and 1,500 m, she's told to leave it and carry no gas at all, and gets no line on warming. Without the stop, she's told that warming it to -19 °C cooks either meal.
4. **Entering the advised `canister_c` may leave the meal missed.** Pack two winter-230 with 26 g and 190 g left, used at 10 °C. Day 1 has 300 ml at 2 °C. Day 2, at -8 °C and 1,000 m, has 1,500 g of snow to boil, then 1,500 ml and 800 ml. She's told to warm #2 to -3 °C for the snow. Once she enters that, the new plan moves day 1's meal to #2, so that the snow still fails and the later meals keep their gas, and now says 0 °C. It doesn't say why.
5. **She can be told to buy a canister that she doesn't need.** Pack three winter-110, for 500 and 700 ml a day, with 12 days at 18 °C and 2 at -12 °C. All 28 meals are cooked. If day 1 has a stop that sells winter-110, she's told to buy a fourth, and carries 840 g in place of 630 g.
6. **Pots that are heated back to back look safe if they're entered apart.** One winter-230 at -14 °C cooks two meals of 1,500 ml, but fails at 82% of one meal of 3,000 ml. README.md warns of this, but the report doesn't.
7. **A feeble flame counts as fully efficient.** With `min_kpa` 0.5, a valley-230 with 100 g left, used at 10 °C, boils 1,000 ml at -4 °C in 29 minutes, on no more gas than a full flame takes. A real pot might never boil.
8. **A stop can leave the cold spell's pack short, with exit code 0.** Pack a winter-230 and a winter-110, with `reserve_g` 189 and `--colder 8`. Melt 3,000 g of snow at -2 °C and 1,500 m, and end with a day that has a stop and no meals. She's told to leave the full winter-110, and then warned that the cold spell's pack is 1.2 g short.

## 2027-01-08, of c770022

One new bug, which costs weight and no meals. The code hasn't changed since the review above, so that one's bug and questions still stand.

Tried, with nothing else wrong:
- Some 1,900 trips of up to four weeks, each planned with a margin, with that cold as the entered weather, and with a larger reserve. None missed a meal, or left one at risk, that another of those plans showed to be avoidable. One plan was 12% heavier than another that would have done, and the rest were within about 5%.
- Some 9,000 packs that are known to be enough, most with days in random or falling order of temperature, or with margins, reserves or shops. None of the 6,000 with gas to spare went wrong. Of the 3,000 with none to spare, two missed a meal, and two left one or two at risk.
- Files with a byte order mark, CRLF or another encoding, or reached through a link. Nulls, quoted numbers, fractions and exponents in place of plain numbers, and blends that nearly add up.
- Entering a canister as `used` partway through a hike. The coldest meal that it could then cook moved by half a degree at most.
- The owner's cases, which all match, but for the three that turns.jsonl replaces.
- Long legs, large packs, large reserves, and winter gas that's seldom on sale. Six months with regular stops took 17 s at most.
- Some 3,400 trips with winter gas in her pack, weaker gas on sale, and a cold last morning. These found the bug.

### Bug: she's told to leave full winter canisters behind, and carry 1.5 kg more of weak gas in their place

She has three winter canisters and a reserve of 20 g, and the shop only sells valley gas. Four weeks of frost end with one morning that's too cold for any of her gas to cook:

    import json
    trip = json.load(open("examples/high-route.json"))  # Its reserve_g is 20.
    trip["pack"] = [{"canister": "winter-230"}] * 3
    meals = [{"name": "breakfast", "water_ml": 500}, {"name": "dinner", "water_ml": 700}]
    trip["days"] = [{"altitude_m": 2000, "temperature_c": -10, "meals": meals} for _ in range(28)]
    trip["days"].append({"altitude_m": 2000, "temperature_c": -23, "meals": meals[:1]})
    trip["days"][0]["resupply"] = {"name": "Town", "sells": ["valley-230"]}
    print(json.dumps(trip))

**The right answer** is to keep all three, buy 4 valley canisters, and carry 7 that weigh 2,620 g, or less. One winter canister stays full, and lights down to -24 °C as the reserve, while the other two cook. That's as good for the meals and the reserve, and NOTES.md then ranks plans by weight. The program agrees that it works: it gives that load if the last morning is at -20 °C, or if #1 is marked as a spare and `reserve_g` is 0.

**The program** says to leave #2 and #3, both full, to buy 10 valley canisters, and to carry 11 that weigh 4,080 g. It cooks the same 56 of 57 meals. That's just the load that it gives if she never had #2 and #3.

README.md allows that a better plan may exist, and says that her canisters may be saved for the reserve. But these two are neither saved nor used. She throws away her best gas, buys six more canisters, and carries 56% more for a month, and how many to carry is one of the two things that SPEC.md asks for.

Of 288 such trips, with two or three winter canisters and 10 to 28 days at 0 to -10 °C, 32 were over 10% heavier than the plan with a spare, and 14 were over 25% heavier. A margin can bring it on too, with no meal missed: with the last morning at -19 °C and `--colder 3`, two winter canisters, `reserve_g` 50, and 42 days at -3 °C with that shop every 14, she leaves a full one and sets out with 1,860 g. Cooking on that one, and saving the other for the last morning and the reserve, takes 1,130 g.

### For the owner to decide

These go on from the list above, with the same gear.

9. **She can be told to carry kilos that warming would save, and isn't told so.** The line on warming is only for missed meals. With an empty pack, `reserve_g` 20, a stop that sells valley-230, and a week of 500 and 700 ml a day at -14 °C, she buys 8 canisters, weighing 2,960 g. With `canister_c` 15 on each meal, she buys one, of 370 g. Should the report say so?
10. **A spare that can't light gets no warning.** Pack a winter-230, and as the spare a valley-230 with 60 g left, used at 10 °C. With a meal at -12 °C, the exit code is 0, and the only sign is "lights down to -3 °C" in the last table. NOTES.md leaves spares out of that check, but its rule 7 reads as though they were covered.
11. **A very large pack is slow.** Six months with no stop take 10 s on 30 winter-230, or 38 s with `--colder 5`. Melting snow on 70 of them, with that margin, takes 103 s on four cores. Nobody carries that many, though someone at a base camp might enter them.
