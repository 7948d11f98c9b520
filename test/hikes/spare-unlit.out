This plan cooks 3 of 3 meals, and buys 0 canisters.

Days 1-2, from the start
  Carry 2 canisters, weighing 580 g
    keep     #1 winter-230  230.0 g  20% propane, 80% isobutane
    reserve  #2 valley-230   60.0 g  1% propane, 99% butane

  Day  Meal          Air  Canister          Gas  Time  Chills to  Least pressure
    1  dinner       5 °C  #1 winter-230  10.3 g  4:06       1 °C         158 kPa
    2  breakfast  -12 °C  #1 winter-230   7.3 g  3:41     -15 °C          54 kPa
    2  dinner     -12 °C  #1 winter-230  10.3 g  5:26     -16 °C          46 kPa

  Left at the end, at 2,000 m
    #1 winter-230  202.2 g  17% propane, 83% isobutane  lights down to -23 °C
    #2 valley-230   60.0 g  1% propane, 99% butane      lights down to -3 °C
  Reserve #2 valley-230 wouldn't light for day 2, breakfast
