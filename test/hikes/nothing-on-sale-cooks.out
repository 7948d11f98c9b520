This plan cooks 0 of 1 meal, and buys 0 canisters.

Day 1, from Town
  Carry 0 canisters, weighing 0 g

  Day  Meal       Air  Canister    Gas  Time  Chills to  Least pressure
    1  dinner  -18 °C  NOT COOKED

  Day 1, dinner, isn't cooked
    There's no canister to use
    A new winter-110 loses pressure at -24 °C after 6:18, with 17% of the heat delivered
    A new winter-230 loses pressure at -24 °C after 14:27, with 40% of the heat delivered
    A new butane-100 has 100.0 g of gas, but too little pressure to light
