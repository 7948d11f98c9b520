This plan cooks 2 of 2 meals, and buys 1 canister.

Day 1, from Town
  Carry 1 canister, weighing 380 g
    buy  #1 winter-230  230.0 g  20% propane, 80% isobutane

  Day  Meal          Air  Canister         Gas  Time  Chills to  Least pressure
    1  breakfast  -10 °C  #1 winter-230  7.3 g  3:20     -13 °C          68 kPa
    1  dinner     -10 °C  #1 winter-230  7.3 g  3:23     -13 °C          65 kPa

  Left at the end, at 2,000 m
    #1 winter-230  215.3 g  18% propane, 82% isobutane  lights down to -24 °C
    Of that, 100.0 g is the reserve
