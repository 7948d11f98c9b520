This plan cooks 1 of 1 meal, and buys 0 canisters.
A cold spell puts 0 cooked meals at risk.

Day 1, from the start
  Carry 2 canisters, weighing 590 g
    keep  #1 winter-230  230.0 g  20% propane, 80% isobutane
    keep  #2 winter-110  110.0 g  20% propane, 80% isobutane

  Day  Meal      Air  Canister          Gas   Time  Chills to  Least pressure
    1  dinner  -2 °C  #1 winter-230  40.2 g  18:40     -14 °C          47 kPa

  Left at the end, at 1,500 m
    #1 winter-230  189.8 g  16% propane, 84% isobutane  lights down to -21 °C
    #2 winter-110  110.0 g  20% propane, 80% isobutane  lights down to -23 °C
    Of that, 189.0 g is the reserve

Day 2, from Hut
  Carry 1 canister, weighing 340 g
    keep   #1 winter-230  189.8 g  16% propane, 84% isobutane
    leave  #2 winter-110  110.0 g  20% propane, 80% isobutane

  Left at the end, at 1,500 m
    #1 winter-230  189.8 g  16% propane, 84% isobutane  lights down to -21 °C
    Of that, 189.0 g is the reserve
  In a cold spell, the pack is 1.2 g short of the reserve
