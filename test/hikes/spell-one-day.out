This plan cooks 2 of 2 meals, and buys 1 canister.
A cold spell puts 0 cooked meals at risk.

Day 1, from Town
  Carry 1 canister, weighing 210 g
    keep  #1 winter-110  110.0 g  20% propane, 80% isobutane

  Day  Meal      Air  Canister          Gas   Time  Chills to  Least pressure
    1  dinner  14 °C  #1 winter-110  30.2 g  12:13      -7 °C          79 kPa

  Left at the end, at 1,200 m
    #1 winter-110  79.8 g  13% propane, 87% isobutane  lights down to -19 °C
    Of that, 20.0 g is the reserve

Day 2, from Hut
  Carry 1 canister, weighing 370 g
    leave  #1 winter-110   79.8 g  13% propane, 87% isobutane
    buy    #2 valley-230  230.0 g  20% propane, 80% butane

  Day  Meal       Air  Canister          Gas  Time  Chills to  Least pressure
    2  dinner  -13 °C  #2 valley-230  10.1 g  6:39     -17 °C          27 kPa

  Left at the end, at 2,600 m
    #2 valley-230  219.9 g  18% propane, 82% butane  lights down to -20 °C
    Of that, 20.0 g is the reserve
