This plan cooks 3 of 4 meals, and buys 0 canisters.

Days 1-2, from the start
  Carry 1 canister, weighing 210 g
    keep  #1 winter-110  110.0 g  20% propane, 80% isobutane

  Day  Meal          Air  Canister         Gas  Time  Chills to  Least pressure
    1  breakfast    5 °C  #1 winter-110  6.2 g  2:29      38 °C         605 kPa
    1  lunch        5 °C  #1 winter-110  6.2 g  2:29      39 °C         600 kPa
    2  breakfast  -28 °C  NOT COOKED
    2  dinner     -28 °C  #1 winter-110  6.2 g  2:29      36 °C         550 kPa

  Day 1, lunch, overheats #1 winter-110, to 51 °C
  Day 2, dinner, overheats #1 winter-110, to 55 °C

  Day 2, breakfast, isn't cooked
    #1 winter-110 has 97.6 g of gas, but too little pressure to light
    To cook it, warm #1 winter-110 to -9 °C

  Left at the end, at 500 m
    #1 winter-110  91.4 g  17% propane, 83% isobutane  lights down to -19 °C
