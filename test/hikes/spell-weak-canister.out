This plan cooks 2 of 2 meals, and buys 0 canisters.
A cold spell puts 1 cooked meal at risk.

Days 1-2, from the start
  Carry 3 canisters, weighing 645 g
    keep     #1 valley-230  120.0 g  5% propane, 95% butane
    keep     #2 winter-110   75.0 g  13% propane, 87% isobutane
    reserve  #3 winter-110  110.0 g  20% propane, 80% isobutane

  Day  Meal          Air  Canister          Gas  Time  Chills to  Least pressure
    1  dinner       3 °C  #1 valley-230  10.5 g  7:10      -4 °C          21 kPa
    2  breakfast  -14 °C  #2 winter-110   7.2 g  5:18     -21 °C          17 kPa

  Day 1, dinner, is at risk from 1 °C. At -2 °C:
    #1 valley-230 loses pressure at -6 °C after 4:39, with 52% of the heat delivered
    #2 winter-110 has the water ready after 5:08

  Left at the end, at 2,500 m
    #1 valley-230  109.5 g  4% propane, 96% butane      lights down to -8 °C
    #2 winter-110   67.8 g  11% propane, 89% isobutane  lights down to -21 °C
    #3 winter-110  110.0 g  20% propane, 80% isobutane  lights down to -26 °C
