This plan cooks 5 of 5 meals, and buys 0 canisters.

Days 1-4, from the start
  Carry 2 canisters, weighing 500 g
    keep     #1 valley-230  150.0 g  9% propane, 91% butane
    reserve  #2 winter-110  110.0 g  20% propane, 80% isobutane

  Day  Meal         Air  Canister          Gas   Time  Chills to  Least pressure
    1  breakfast  -9 °C  #1 valley-230   6.0 g   2:23       8 °C          98 kPa
    2  tea        -5 °C  #1 valley-230   3.0 g   2:16      -7 °C          23 kPa
    3  tea        -6 °C  #1 valley-230   1.5 g   1:12      -7 °C          22 kPa
    4  lunch      18 °C  #1 valley-230  29.9 g  13:22       3 °C          51 kPa
    4  dinner     18 °C  #1 valley-230  29.9 g  15:08       3 °C          38 kPa

  Left at the end, at 1,500 m
    #1 valley-230   79.7 g  1% propane, 99% butane      lights down to -2 °C
    #2 winter-110  110.0 g  20% propane, 80% isobutane  lights down to -23 °C
    Of that, 20.0 g is the reserve
  The reserve wouldn't light for day 2, tea
