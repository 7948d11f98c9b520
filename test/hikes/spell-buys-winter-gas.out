This plan cooks 2 of 2 meals, and buys 1 canister.
A cold spell puts 0 cooked meals at risk.

Days 1-2, from Town
  Carry 1 canister, weighing 380 g
    buy  #1 winter-230  230.0 g  20% propane, 80% isobutane

  Day  Meal         Air  Canister          Gas  Time  Chills to  Least pressure
    1  dinner     -3 °C  #1 winter-230  11.9 g  4:48      -8 °C          92 kPa
    2  breakfast  -9 °C  #1 winter-230  14.9 g  7:27     -15 °C          48 kPa

  Left at the end, at 1,500 m
    #1 winter-230  203.2 g  17% propane, 83% isobutane  lights down to -22 °C
    Of that, 20.0 g is the reserve
