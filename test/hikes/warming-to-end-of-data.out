This plan cooks 0 of 2 meals, and buys 0 canisters.

Day 1, from the start
  Carry 1 canister, weighing 210 g
    keep  #1 winter-110  110.0 g  20% propane, 80% isobutane

  Day  Meal          Air  Canister    Gas  Time  Chills to  Least pressure
    1  breakfast  -20 °C  NOT COOKED
    1  dinner     -20 °C  NOT COOKED

  Day 1, breakfast, isn't cooked
    #1 winter-110 loses pressure at -24 °C after 4:33, with 22% of the heat delivered
    To cook it, warm #1 winter-110 to 10 °C
  Day 1, dinner, isn't cooked
    #1 winter-110 loses pressure at -24 °C after 4:33, with 22% of the heat delivered

  Left at the end, at 2,000 m
    #1 winter-110  110.0 g  20% propane, 80% isobutane  lights down to -24 °C
