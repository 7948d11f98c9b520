import ./samples { blend, full, sample_gear, summer, tea, usable, winter }

fn Pack.cook_tea(edit self, air_c: F64, suggested: Size?) -> Size? {
  :cooked(attempt) = @cook(sample_gear, tea(500.0, air_c), suggested) else return none
  attempt.slot
}

test "the suggested canister is used if it can be, and otherwise another" {
  var pack = Pack([usable(winter), usable(summer)], 0)
  expect pack.cook_tea(25.0, 1) == 1
  expect pack.slots[0] == usable(winter)
  expect pack.cook_tea(-5.0, 1) == 0
}

test "warm meals strip the propane, and leave gas that won't light in the cold" {
  var pack = Pack([usable(winter)], 0)
  for _ in 0..9 { expect pack.cook_tea(20.0, 0) == 0 }
  before = pack.usable_gas()
  expect before > 30_000_000
  expect pack.cook_tea(-8.0, 0) is none
  expect pack.usable_gas() == before
}

test "a meal may use all but the reserve, and not a microgram more" {
  var free = Pack([usable(winter)], 0)
  expect free.cook_tea(20.0, 0) == 0
  var exact = Pack([usable(winter)], free.usable_gas())
  expect exact.cook_tea(20.0, 0) == 0
  var short = Pack([usable(winter)], free.usable_gas() + 1)
  expect short.cook_tea(20.0, 0) is none
}

test "a spare is never lit or left behind" {
  spare = Slot { canister: full(winter), status: :spare }
  var pack = Pack([spare], 0)
  expect pack.cook_tea(20.0, 0) is none
  pack.leave(0)
  expect pack.slots == [spare]
}

test "a canister is only left behind once another holds the reserve, and then can't be lit" {
  var pack = Pack([usable(winter)], 20_000_000)
  pack.leave(0)
  expect pack.slots[0].status == :usable
  pack.buy(sample_gear, summer)
  pack.leave(0)
  expect pack.slots[0].status == :left_behind
  expect pack.cook_tea(-5.0, 0) is none
}

test "a canister can be left if the others hold just the reserve, and not a microgram less" {
  (reserve, status) = each((100_000_000, Status.left_behind), (100_000_001, Status.usable))
  var pack = Pack([usable(winter), usable(summer)], reserve)
  pack.leave(0)
  expect pack.slots[0].status == status
}

test "an empty canister can be left even if the pack is short of the reserve" {
  empty = Slot { canister: Canister { kind: summer, gas: blend(0.0, 0.0) }, status: :usable }
  var pack = Pack([empty, usable(winter)], 125_000_000)
  pack.leave(0)
  pack.leave(1)
  expect pack.slots.map(slot => slot.status) == [:left_behind, :usable]
}
