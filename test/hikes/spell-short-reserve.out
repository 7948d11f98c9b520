This plan cooks 2 of 2 meals, and buys 0 canisters.
A cold spell puts 1 cooked meal at risk.

Days 1-2, from the start
  Carry 1 canister, weighing 380 g
    keep  #1 winter-230  230.0 g  20% propane, 80% isobutane

  Day  Meal         Air  Canister          Gas  Time  Chills to  Least pressure
    1  dinner     -3 °C  #1 winter-230  20.2 g  8:15     -11 °C          82 kPa
    2  breakfast  -3 °C  #1 winter-230   7.2 g  2:53      -6 °C         107 kPa

  Day 2, breakfast, is at risk from -3 °C. At -8 °C:
    #1 winter-230 would have to burn some of the reserve

  Left at the end, at 2,500 m
    #1 winter-230  202.6 g  17% propane, 83% isobutane  lights down to -24 °C
    Of that, 202.3 g is the reserve
  In a cold spell, the pack is 0.3 g short of the reserve
