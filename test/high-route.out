This plan cooks 9 of 10 meals, and buys 2 canisters.

Days 1-3, from the start
  Carry 1 canister, weighing 260 g
    keep  #1 valley-230  120.0 g  5% propane, 95% butane

  Day  Meal         Air  Canister          Gas  Time  Chills to  Least pressure
    1  dinner     12 °C  #1 valley-230  10.7 g  5:03       4 °C          51 kPa
    2  breakfast   3 °C  #1 valley-230   7.5 g  5:08      -3 °C          22 kPa
    2  dinner      8 °C  #1 valley-230  10.5 g  6:12       0 °C          30 kPa
    3  breakfast  -4 °C  NOT COOKED

  Day 3, breakfast, isn't cooked
    #1 valley-230 has 91.3 g of gas, but too little pressure to light
    To cook it, warm #1 valley-230 to 9 °C

  Left at the end, at 1,500 m
    #1 valley-230  91.3 g  2% propane, 98% butane  lights down to -3 °C
    Of that, 20.0 g is the reserve
  The reserve wouldn't light for day 3, breakfast

Days 4-6, from Larch Village
  Carry 2 canisters, weighing 420 g
    leave  #1 valley-230   91.3 g  2% propane, 98% butane
    buy    #2 winter-110  110.0 g  20% propane, 80% isobutane
    buy    #3 winter-110  110.0 g  20% propane, 80% isobutane

  Day  Meal         Air  Canister          Gas   Time  Chills to  Least pressure
    4  dinner      4 °C  #2 winter-110  10.2 g   4:04      -4 °C         119 kPa
    5  breakfast  -6 °C  #2 winter-110   7.3 g   3:11     -13 °C          65 kPa
    5  dinner     -3 °C  #2 winter-110  33.5 g  21:08     -20 °C          19 kPa
    6  breakfast  -9 °C  #3 winter-110  14.5 g   7:20     -20 °C          38 kPa

  Left at the end, at 2,900 m
    #2 winter-110  59.1 g  8% propane, 92% isobutane   lights down to -21 °C
    #3 winter-110  95.5 g  17% propane, 83% isobutane  lights down to -25 °C
    Of that, 20.0 g is the reserve

Days 7-8, from Pass Hut
  Carry 1 canister, weighing 159 g
    keep   #2 winter-110  59.1 g  8% propane, 92% isobutane
    leave  #3 winter-110  95.5 g  17% propane, 83% isobutane

  Day  Meal         Air  Canister          Gas  Time  Chills to  Least pressure
    7  dinner      9 °C  #2 winter-110  10.4 g  4:15      -4 °C          75 kPa
    8  breakfast  -5 °C  #2 winter-110   7.4 g  3:00      -2 °C          81 kPa

  Left at the end, at 1,800 m
    #2 winter-110  41.3 g  4% propane, 96% isobutane  lights down to -15 °C
    Of that, 20.0 g is the reserve
