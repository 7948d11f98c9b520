Day 1, breakfast: #1 valley-230 has 90.0 g of gas, but too little pressure to light
  Time  Heat  Pressure  Canister  Gas left  Blend
  0:00    0%   -34 kPa    -20 °C    90.0 g  2% propane, 98% butane

Day 1, breakfast: #2 winter-110 has 50.0 g of gas, but too little pressure to light
  Time  Heat  Pressure  Canister  Gas left  Blend
  0:00    0%     3 kPa    -20 °C    50.0 g  7% propane, 93% isobutane
