This plan cooks 2 of 2 meals, and buys 1 canister.

Day 1, from Town
  Carry 1 canister, weighing 160 g
    buy  #1 butane-100  100.0 g  100% butane

  Day  Meal         Air  Canister         Gas  Time  Chills to  Least pressure
    1  breakfast  20 °C  #1 butane-100  7.4 g  3:01      12 °C          81 kPa
    1  dinner     20 °C  #1 butane-100  7.4 g  3:02      12 °C          78 kPa

  Left at the end, at 2,000 m
    #1 butane-100  85.3 g  100% butane  lights down to -2 °C
    Of that, 50.0 g is the reserve
