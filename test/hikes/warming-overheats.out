This plan cooks 0 of 1 meal, and buys 0 canisters.

Day 1, from the start
  Carry 1 canister, weighing 380 g
    keep  #1 winter-230  230.0 g  20% propane, 80% isobutane

  Day  Meal       Air  Canister    Gas  Time  Chills to  Least pressure
    1  dinner  -25 °C  NOT COOKED

  Day 1, dinner, isn't cooked
    #1 winter-230 has 230.0 g of gas, but too little pressure to light

  Left at the end, at 1,500 m
    #1 winter-230  230.0 g  20% propane, 80% isobutane  lights down to -23 °C
