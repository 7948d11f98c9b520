This plan cooks 1 of 1 meal, and buys 1 canister.

Day 1, from Town
  Carry 1 canister, weighing 210 g
    buy  #1 winter-110  110.0 g  20% propane, 80% isobutane

  Left at the end, at 900 m
    #1 winter-110  110.0 g  20% propane, 80% isobutane  lights down to -22 °C

Day 2, from Hut
  Carry 1 canister, weighing 210 g
    keep  #1 winter-110  110.0 g  20% propane, 80% isobutane

  Day  Meal       Air  Canister         Gas  Time  Chills to  Least pressure
    2  dinner  -19 °C  #1 winter-110  4.5 g  3:05     -23 °C          26 kPa

  Left at the end, at 2,400 m
    #1 winter-110  105.5 g  19% propane, 81% isobutane  lights down to -25 °C
