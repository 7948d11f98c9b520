This plan cooks 0 of 2 meals, and buys 0 canisters.

Day 1, from Town
  Carry 0 canisters, weighing 0 g
    leave  #1 winter-230  230.0 g  20% propane, 80% isobutane

  Day  Meal          Air  Canister    Gas  Time  Chills to  Least pressure
    1  breakfast  -22 °C  NOT COOKED
    1  dinner     -22 °C  NOT COOKED

  Day 1, breakfast, isn't cooked
    There's no canister to use
    A new winter-110 loses pressure at -23 °C after 1:36, with 22% of the heat delivered
    To cook it, keep #1 winter-230 and warm it to -19 °C
  Day 1, dinner, isn't cooked
    There's no canister to use
    A new winter-110 loses pressure at -23 °C after 1:36, with 22% of the heat delivered
    To cook it, keep #1 winter-230 and warm it to -19 °C
