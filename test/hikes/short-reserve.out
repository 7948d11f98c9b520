This plan cooks 0 of 1 meal, and buys 0 canisters.

Day 1, from the start
  Carry 1 canister, weighing 200 g
    keep  #1 valley-230  60.0 g  1% propane, 99% butane

  Day  Meal         Air  Canister    Gas  Time  Chills to  Least pressure
    1  breakfast  -8 °C  NOT COOKED

  Day 1, breakfast, isn't cooked
    #1 valley-230 has 60.0 g of gas, but too little pressure to light

  Left at the end, at 1,500 m
    #1 valley-230  60.0 g  1% propane, 99% butane  lights down to -1 °C
  The pack is 40.0 g short of the reserve
