This plan cooks 1 of 1 meal, and buys 0 canisters.
A cold spell puts 0 cooked meals at risk.

Day 1, from the start
  Carry 2 canisters, weighing 390 g
    keep  #1 valley-230  70.0 g  1% propane, 99% butane
    keep  #2 winter-110  80.0 g  14% propane, 86% isobutane

  Day  Meal     Air  Canister          Gas  Time  Chills to  Least pressure
    1  dinner  0 °C  #2 winter-110  10.3 g  4:27     -10 °C          60 kPa

  Left at the end, at 2,000 m
    #1 valley-230  70.0 g  1% propane, 99% butane      lights down to -3 °C
    #2 winter-110  69.7 g  11% propane, 89% isobutane  lights down to -20 °C
    Of that, 75.0 g is the reserve
  In a cold spell, the reserve wouldn't light for day 1, dinner
