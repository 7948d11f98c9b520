import ./samples { blend, butane, fuels, propane }

fn Gas.vapor_at(self, celsius: F64) -> Vapor {
  @vapor(fuels, celsius) else panic("inside the data")
}

test "a mole of each fuel has the mean of their pressures" {
  vapor = blend(44.1, 58.1).vapor_at(0.0)
  expect vapor.kpa.is_near((474.5 + 103.2) / 2.0, 1e-9)

  // By moles the vapor is 474.5 parts propane to 103.2 parts butane.
  expect vapor.shares[0].is_near(474.5 * 44.1 / (474.5 * 44.1 + 103.2 * 58.1), 1e-12)
}

test "an empty canister has no pressure" { expect blend(0.0, 0.0).vapor_at(20.0).kpa == 0.0 }

test "only the fuels in the blend need data" {
  narrow = [Fuel { ..propane, vapor_pressure_c_kpa: [(0.0, 474.5), (20.0, 836.5)] }, butane]
  expect blend(1.0, 50.0).vapor(narrow, -5.0) is none
  expect blend(0.0, 50.0).vapor(narrow, -5.0) is not none
}

test "a draw always takes something, and never more than there is" {
  gas = blend(1.0, 1.0)
  expect gas.without(gas.vapor_at(0.0), 1e-9).by_fuel == [999_999, 999_999]
  expect gas.without(gas.vapor_at(0.0), 1e9).total() == 0
}

test "drawing vapor leaves a weaker blend" (propane_g: u8, butane_g: u8, warmth: u8) {
  celsius = F64(warmth % 90) - 50.0
  before = blend(F64(propane_g) + 1.0, F64(butane_g) + 1.0)
  after = before.without(before.vapor_at(celsius), 100_000.0)
  expect 100_000 <= before.total() - after.total() <= 100_002
  expect after.by_fuel[0] * before.total() < before.by_fuel[0] * after.total()
  expect after.vapor_at(celsius).kpa < before.vapor_at(celsius).kpa
}

test "boiling down follows Rayleigh's law of distillation" {
  left =
    blend(30.0, 70.0).boiled_down(fuels, 0.0, 40_000_000, 50_000.0) else panic("inside the data")
  expect left.total() == 40_000_000
  butane_left = to_grams(left.by_fuel[1]) / 70.0
  expect to_grams(left.by_fuel[0]).is_near(30.0 * butane_left.pow(474.5 / 103.2), 0.01)
}

test "a canister can be boiled down to nothing, or not at all" {
  gas = blend(30.0, 70.0)
  expect gas.boiled_down(fuels, 0.0, 0, 50_000.0) == blend(0.0, 0.0)
  expect gas.boiled_down(fuels, 0.0, 100_000_000, 50_000.0) == gas
}
