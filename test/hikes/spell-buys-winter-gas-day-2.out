Day 2, breakfast: #1 winter-230 has the water ready after 7:27
  Time  Heat  Pressure  Canister  Gas left  Blend
  0:00    0%    85 kPa     -9 °C   218.1 g  19% propane, 81% isobutane
  0:42   10%    80 kPa    -10 °C   216.4 g  19% propane, 81% isobutane
  1:26   21%    75 kPa    -10 °C   214.8 g  18% propane, 82% isobutane
  2:11   32%    71 kPa    -11 °C   213.2 g  18% propane, 82% isobutane
  2:58   43%    67 kPa    -12 °C   211.6 g  18% propane, 82% isobutane
  3:46   54%    63 kPa    -12 °C   210.0 g  18% propane, 82% isobutane
  4:36   64%    59 kPa    -13 °C   208.4 g  18% propane, 82% isobutane
  5:27   75%    55 kPa    -14 °C   206.8 g  18% propane, 82% isobutane
  6:20   86%    52 kPa    -14 °C   205.2 g  17% propane, 83% isobutane
  7:14   97%    48 kPa    -15 °C   203.6 g  17% propane, 83% isobutane
  7:27  100%    48 kPa    -15 °C   203.2 g  17% propane, 83% isobutane
