Day 6, breakfast: #3 winter-110 has the water ready after 7:20
  Time  Heat  Pressure  Canister  Gas left  Blend
  0:00    0%   102 kPa     -9 °C   110.0 g  20% propane, 80% isobutane
  0:36   10%    93 kPa    -10 °C   108.5 g  20% propane, 80% isobutane
  1:14   20%    85 kPa    -12 °C   107.0 g  19% propane, 81% isobutane
  1:53   30%    77 kPa    -13 °C   105.5 g  19% propane, 81% isobutane
  2:35   41%    70 kPa    -14 °C   104.1 g  19% propane, 81% isobutane
  3:19   51%    63 kPa    -15 °C   102.6 g  18% propane, 82% isobutane
  4:04   61%    57 kPa    -16 °C   101.1 g  18% propane, 82% isobutane
  4:53   71%    51 kPa    -17 °C    99.6 g  18% propane, 82% isobutane
  5:44   82%    46 kPa    -18 °C    98.1 g  17% propane, 83% isobutane
  6:38   92%    41 kPa    -19 °C    96.6 g  17% propane, 83% isobutane
  7:20  100%    38 kPa    -20 °C    95.5 g  17% propane, 83% isobutane
