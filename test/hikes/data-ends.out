This plan cooks 0 of 2 meals, and buys 0 canisters.

Day 1, from the start
  Carry 1 canister, weighing 210 g
    keep  #1 winter-110  110.0 g  20% propane, 80% isobutane

  Day  Meal         Air  Canister    Gas  Time  Chills to  Least pressure
    1  breakfast  -8 °C  NOT COOKED
    1  dinner     -8 °C  NOT COOKED

  Day 1, breakfast, isn't cooked
    #1 winter-110 leaves the vapor pressure data at -10 °C after 0:58, with 75% of the heat delivered
    To cook it, warm #1 winter-110 to -7 °C
  Day 1, dinner, isn't cooked
    #1 winter-110 leaves the vapor pressure data at -10 °C after 0:58, with 10% of the heat delivered
    To cook it, warm #1 winter-110 to 19 °C

  Left at the end, at 1,500 m
    #1 winter-110  110.0 g  20% propane, 80% isobutane  lights at -10 °C, where the data ends
