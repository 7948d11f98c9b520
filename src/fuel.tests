import ./samples { butane, propane }

fn Fuel.known_kpa(self, celsius: F64) -> F64 { @vapor_kpa(celsius) else panic("inside the data") }

test "the curve goes through each supplied point" {
  for (celsius, kpa) in propane.vapor_pressure_c_kpa {
    expect propane.known_kpa(celsius).is_near(kpa, 1e-9)
  }
}

test "between points, the curve is within 1% of handbook values that it wasn't given" {
  expect (propane.known_kpa(-10.0) / 345.3).is_near(1.0, 0.01)
  expect (propane.known_kpa(-42.1) / 101.3).is_near(1.0, 0.01)
  expect (butane.known_kpa(10.0) / 148.5).is_near(1.0, 0.01)
}

test "nothing is guessed outside the data" {
  expect propane.vapor_kpa(each(-50.001, 40.001, -300.0, F64.nan())) is none
}

test "a table of vapor pressures has to rise" {
  expect is_rising([(0.0, 100.0), (10.0, 150.0)])
  expect not is_rising([(0.0, 100.0)])
  expect not is_rising([(10.0, 150.0), (0.0, 100.0)])
  expect not is_rising([(0.0, 100.0), (10.0, 100.0)])
  expect not is_rising([(0.0, 100.0), (1e-300, 150.0)])
}
