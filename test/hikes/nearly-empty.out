This plan cooks 1 of 2 meals, and buys 0 canisters.

Day 1, from the start
  Carry 2 canisters, weighing 245 g
    keep  #1 winter-110  0.0 g
    keep  #2 valley-230  5.0 g  100% butane

  Day  Meal      Air  Canister    Gas  Time  Chills to  Least pressure
    1  dinner  15 °C  NOT COOKED

  Day 1, dinner, isn't cooked
    #1 winter-110 is empty
    #2 valley-230 runs out after 2:56, with 46% of the heat delivered

  Left at the end, at 1,000 m
    #1 winter-110  0.0 g               won't light
    #2 valley-230  5.0 g  100% butane  lights down to 1 °C

Day 2, from Hut
  Carry 1 canister, weighing 145 g
    leave  #1 winter-110  0.0 g
    keep   #2 valley-230  5.0 g  100% butane

  Day  Meal     Air  Canister         Gas  Time  Chills to  Least pressure
    2  lunch  15 °C  #2 valley-230  3.1 g  1:36       6 °C          39 kPa

  Left at the end, at 1,000 m
    #2 valley-230  1.9 g  100% butane  lights down to 1 °C
