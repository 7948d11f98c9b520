This plan cooks 3 of 4 meals, and buys 1 canister.

Day 1, from Ford
  Carry 1 canister, weighing 210 g
    buy  #1 winter-110  110.0 g  20% propane, 80% isobutane

  Day  Meal     Air  Canister         Gas  Time  Chills to  Least pressure
    1  dinner  5 °C  #1 winter-110  7.3 g  2:56      -1 °C         141 kPa

  Left at the end, at 2,000 m
    #1 winter-110  102.7 g  18% propane, 82% isobutane  lights down to -24 °C

Day 2, from Hut
  Carry 1 canister, weighing 203 g
    keep  #1 winter-110  102.7 g  18% propane, 82% isobutane

  Day  Meal          Air  Canister         Gas  Time  Chills to  Least pressure
    2  breakfast  -17 °C  NOT COOKED
    2  lunch       -5 °C  #1 winter-110  7.3 g  3:07     -11 °C          71 kPa

  Day 2, breakfast, isn't cooked
    #1 winter-110 loses pressure at -23 °C after 6:09, with 26% of the heat delivered
    A new winter-110 loses pressure at -24 °C after 7:08, with 31% of the heat delivered
    A new valley-230 loses pressure at -19 °C after 5:01, with 18% of the heat delivered
    To cook it, warm #1 winter-110 to 26 °C

  Left at the end, at 2,000 m
    #1 winter-110  95.3 g  17% propane, 83% isobutane  lights down to -23 °C

Day 3, from Town
  Carry 1 canister, weighing 195 g
    keep  #1 winter-110  95.3 g  17% propane, 83% isobutane

  Day  Meal     Air  Canister         Gas  Time  Chills to  Least pressure
    3  dinner  5 °C  #1 winter-110  7.3 g  2:56      -2 °C         124 kPa

  Left at the end, at 2,000 m
    #1 winter-110  88.0 g  15% propane, 85% isobutane  lights down to -22 °C
