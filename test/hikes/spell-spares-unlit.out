This plan cooks 1 of 2 meals, and buys 0 canisters.
A cold spell puts 1 cooked meal at risk.

Days 1-2, from the start
  Carry 4 canisters, weighing 790 g
    reserve  #1 winter-110  110.0 g  20% propane, 80% isobutane
    reserve  #2 winter-110   50.0 g  7% propane, 93% isobutane
    reserve  #3 valley-230   60.0 g  1% propane, 99% butane
    keep     #4 valley-230   90.0 g  2% propane, 98% butane

  Day  Meal          Air  Canister          Gas  Time  Chills to  Least pressure
    1  dinner     -14 °C  #4 valley-230  10.3 g  5:22      -3 °C          19 kPa
    2  breakfast  -14 °C  NOT COOKED

  Day 2, breakfast, isn't cooked
    #4 valley-230 has 79.7 g of gas, but too little pressure to light
    To cook it, warm #4 valley-230 to 14 °C

  Day 1, dinner, is at risk from -16 °C. At -19 °C:
    #4 valley-230 loses pressure at -4 °C after 5:10, with 93% of the heat delivered

  Left at the end, at 2,000 m
    #1 winter-110  110.0 g  20% propane, 80% isobutane  lights down to -24 °C
    #2 winter-110   50.0 g  7% propane, 93% isobutane   lights down to -18 °C
    #3 valley-230   60.0 g  1% propane, 99% butane      lights down to -3 °C
    #4 valley-230   79.7 g  1% propane, 99% butane      lights down to -4 °C
    Of that, 20.0 g is the reserve
  In a cold spell, reserve #2 winter-110 wouldn't light for day 2, breakfast
  Reserve #3 valley-230 wouldn't light for day 2, breakfast
  The reserve wouldn't light for day 2, breakfast
