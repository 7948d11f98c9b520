This plan cooks 0 of 1 meal, and buys 0 canisters.

Day 1, from the start
  Carry 2 canisters, weighing 380 g
    keep  #1 valley-230  90.0 g  2% propane, 98% butane
    keep  #2 winter-110  50.0 g  7% propane, 93% isobutane

  Day  Meal          Air  Canister    Gas  Time  Chills to  Least pressure
    1  breakfast  -20 °C  NOT COOKED

  Day 1, breakfast, isn't cooked
    #1 valley-230 has 90.0 g of gas, but too little pressure to light
    #2 winter-110 has 50.0 g of gas, but too little pressure to light
    To cook it, warm #2 winter-110 to 4 °C

  Left at the end, at 1,500 m
    #1 valley-230  90.0 g  2% propane, 98% butane     lights down to -3 °C
    #2 winter-110  50.0 g  7% propane, 93% isobutane  lights down to -16 °C
