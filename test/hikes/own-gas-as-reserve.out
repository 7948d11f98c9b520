This plan cooks 1 of 2 meals, and buys 1 canister.

Days 1-2, from Town
  Carry 2 canisters, weighing 580 g
    keep  #1 winter-110  110.0 g  20% propane, 80% isobutane
    buy   #2 valley-230  230.0 g  20% propane, 80% butane

  Day  Meal          Air  Canister          Gas   Time  Chills to  Least pressure
    1  dinner       8 °C  #2 valley-230  29.2 g  11:55      -3 °C          78 kPa
    2  breakfast  -23 °C  NOT COOKED

  Day 2, breakfast, isn't cooked
    #1 winter-110 loses pressure at -25 °C after 1:53, with 27% of the heat delivered
    #2 valley-230 has 200.8 g of gas, but too little pressure to light
    A new valley-230 has 230.0 g of gas, but too little pressure to light
    To cook it, warm #1 winter-110 to -16 °C

  Left at the end, at 2,000 m
    #1 winter-110  110.0 g  20% propane, 80% isobutane  lights down to -24 °C
    #2 valley-230  200.8 g  16% propane, 84% butane     lights down to -17 °C
    Of that, 100.0 g is the reserve
