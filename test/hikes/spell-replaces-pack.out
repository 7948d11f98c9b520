This plan cooks 1 of 1 meal, and buys 1 canister.
A cold spell puts 0 cooked meals at risk.

Day 1, from Town
  Carry 1 canister, weighing 380 g
    leave  #1 valley-230   70.0 g  1% propane, 99% butane
    leave  #2 winter-110   60.0 g  9% propane, 91% isobutane
    buy    #3 winter-230  230.0 g  20% propane, 80% isobutane

  Day  Meal     Air  Canister          Gas  Time  Chills to  Least pressure
    1  dinner  0 °C  #3 winter-230  10.3 g  4:06      -4 °C         121 kPa

  Left at the end, at 2,000 m
    #3 winter-230  219.7 g  19% propane, 81% isobutane  lights down to -24 °C
    Of that, 55.0 g is the reserve
