This plan cooks 0 of 1 meal, and buys 0 canisters.

Day 1, from the start
  Carry 2 canisters, weighing 460 g
    keep  #1 valley-230  90.0 g  2% propane, 98% butane
    keep  #2 valley-230  90.0 g  2% propane, 98% butane

  Day  Meal        Air  Canister    Gas  Time  Chills to  Least pressure
    1  breakfast  1 °C  NOT COOKED

  Day 1, breakfast, isn't cooked
    #1 valley-230 loses pressure at -3 °C after 4:09, with 97% of the heat delivered
    #2 valley-230 loses pressure at -3 °C after 4:09, with 97% of the heat delivered
    To cook it, warm #1 valley-230 to 2 °C

  Left at the end, at 1,500 m
    #1 valley-230  90.0 g  2% propane, 98% butane  lights down to -3 °C
    #2 valley-230  90.0 g  2% propane, 98% butane  lights down to -3 °C
