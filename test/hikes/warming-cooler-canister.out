This plan cooks 0 of 1 meal, and buys 0 canisters.

Day 1, from the start
  Carry 2 canisters, weighing 820 g
    keep  #1 winter-110   60.0 g  9% propane, 91% isobutane
    keep  #2 butane-450  450.0 g  100% butane

  Day  Meal       Air  Canister    Gas  Time  Chills to  Least pressure
    1  dinner  -20 °C  NOT COOKED

  Day 1, dinner, isn't cooked
    #1 winter-110 has 60.0 g of gas, but too little pressure to light
    #2 butane-450 has 450.0 g of gas, but too little pressure to light
    To cook it, warm #2 butane-450 to 0 °C

  Left at the end, at 1,500 m
    #1 winter-110   60.0 g  9% propane, 91% isobutane  lights down to -18 °C
    #2 butane-450  450.0 g  100% butane                lights down to 0 °C
