This plan cooks 4 of 5 meals, and buys 0 canisters.
A cold spell puts 2 cooked meals at risk.

Days 1-3, from the start
  Carry 1 canister, weighing 210 g
    keep  #1 winter-110  110.0 g  20% propane, 80% isobutane

  Day  Meal          Air  Canister          Gas   Time  Chills to  Least pressure
    1  dinner      -8 °C  #1 winter-110  10.3 g   4:55     -16 °C          48 kPa
    2  breakfast   -8 °C  #1 winter-110   7.3 g   2:56       4 °C         175 kPa
    2  dinner      -8 °C  #1 winter-110  17.6 g  11:32     -20 °C          17 kPa
    3  breakfast  -24 °C  NOT COOKED
    3  dinner      -8 °C  #1 winter-110   5.9 g   3:11     -14 °C          39 kPa

  Day 3, breakfast, isn't cooked
    #1 winter-110 has 74.8 g of gas, but too little pressure to light
    To cook it, warm #1 winter-110 to -6 °C

  Day 2, dinner, is at risk from -9 °C. At -20 °C:
    #1 winter-110 loses pressure at -23 °C after 2:34, with 15% of the heat delivered
  Day 3, dinner, is at risk from -15 °C. At -15 °C:
    #1 winter-110 loses pressure at -20 °C after 3:58, with 84% of the heat delivered

  Left at the end, at 2,000 m
    #1 winter-110  68.9 g  10% propane, 90% isobutane  lights down to -20 °C
