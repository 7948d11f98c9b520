This plan cooks 0 of 1 meal, and buys 0 canisters.

Day 1, from the start
  Carry 2 canisters, weighing 244 g
    keep  #1 winter-110  0.0 g
    keep  #2 valley-230  4.0 g  100% butane

  Day  Meal      Air  Canister    Gas  Time  Chills to  Least pressure
    1  dinner  -8 °C  NOT COOKED

  Day 1, dinner, isn't cooked
    #1 winter-110 is empty
    #2 valley-230 has 4.0 g of gas, but too little pressure to light

  Left at the end, at 1,500 m
    #1 winter-110  0.0 g               won't light
    #2 valley-230  4.0 g  100% butane  lights down to 0 °C
