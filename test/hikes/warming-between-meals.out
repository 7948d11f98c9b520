This plan cooks 2 of 4 meals, and buys 1 canister.
A cold spell puts 0 cooked meals at risk.

Days 1-3, from Town
  Carry 1 canister, weighing 370 g
    buy  #1 valley-230  230.0 g  20% propane, 80% butane

  Day  Meal          Air  Canister          Gas   Time  Chills to  Least pressure
    1  dinner      10 °C  #1 valley-230  13.6 g   5:25       4 °C         126 kPa
    2  breakfast  -16 °C  NOT COOKED
    2  dinner      10 °C  #1 valley-230  43.0 g  18:47      -5 °C          54 kPa
    3  breakfast  -16 °C  NOT COOKED

  Day 2, breakfast, isn't cooked
    #1 valley-230 loses pressure at -18 °C after 4:27, with 56% of the heat delivered
    A new valley-230 loses pressure at -19 °C after 6:43, with 89% of the heat delivered
    To cook it, warm #1 valley-230 to -13 °C
  Day 3, breakfast, isn't cooked
    #1 valley-230 has 173.4 g of gas, but too little pressure to light
    A new valley-230 loses pressure at -19 °C after 6:43, with 89% of the heat delivered
    To cook it, warm #1 valley-230 to -4 °C

  Left at the end, at 2,000 m
    #1 valley-230  173.4 g  12% propane, 88% butane  lights down to -14 °C
