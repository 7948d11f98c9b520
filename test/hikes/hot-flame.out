This plan cooks 2 of 2 meals, and buys 0 canisters.

Day 1, from the start
  Carry 1 canister, weighing 210 g
    keep  #1 winter-110  110.0 g  20% propane, 80% isobutane

  Day  Meal      Air  Canister          Gas  Time  Chills to  Least pressure
    1  tea     25 °C  #1 winter-110   3.9 g  1:33      25 °C         404 kPa
    1  dinner  25 °C  #1 winter-110  10.8 g  4:20      25 °C         399 kPa

  Day 1, dinner, overheats #1 winter-110, to 59 °C

  Left at the end, at 500 m
    #1 winter-110  95.3 g  17% propane, 83% isobutane  lights down to -19 °C
