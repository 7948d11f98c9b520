This plan cooks 1 of 3 meals, and buys 0 canisters.

Days 1-2, from Town
  Carry 1 canister, weighing 135 g
    leave  #1 winter-230  230.0 g  20% propane, 80% isobutane
    keep   #2 winter-110   35.0 g  4% propane, 96% isobutane

  Day  Meal          Air  Canister          Gas  Time  Chills to  Least pressure
    1  dinner      10 °C  #2 winter-110  10.5 g  4:47      -6 °C          46 kPa
    2  breakfast  -24 °C  NOT COOKED
    2  dinner     -24 °C  NOT COOKED

  Day 2, breakfast, isn't cooked
    #2 winter-110 has 24.5 g of gas, but too little pressure to light
    To cook it, warm #2 winter-110 to 8 °C
  Day 2, dinner, isn't cooked
    #2 winter-110 has 24.5 g of gas, but too little pressure to light
    To cook it, keep #1 winter-230 and warm it to 2 °C

  Left at the end, at 1,500 m
    #2 winter-110  24.5 g  2% propane, 98% isobutane  lights down to -13 °C
