// The canisters that she carries. All changes to them go through here, whatever a plan asks for.
import ./burn { Burn, Gear, has_one_course, simulate_burn }
import ./canister { Canister }
import ./gas { Gas, Micrograms }
import ./meal { Meal }

// A spare is a whole canister that's never lit. The trip file and the report call it "reserve".
pub type Status = usable | spare | left_behind
pub data Slot { canister: Canister, status: Status }

// A canister keeps its slot for the whole hike, so that the slot can serve as its name. The
// `reserve` is an amount of gas, which has to stay in the usable canisters between them.
pub type Pack { pub readonly slots: List<Slot>, pub readonly reserve: Micrograms }

// What would happen if a meal were cooked on the canister in one slot.
pub data Attempt { slot: Size, burn: Burn, needs_reserve: Bool }

// A meal that's missed has an attempt for each usable canister, to show why.
pub type Outcome = cooked(Attempt) | missed(List<Attempt>)

pub fn Pack.new(take slots: List<Slot>, reserve: Micrograms) -> Pack { Pack { slots, reserve } }

pub spec fn Pack.exact_usable_gas(self) -> Int {
  @slots.sum(slot => if slot.status is :usable { slot.canister.gas.by_fuel.sum() } else { 0 })
}

// This includes the reserve, but not the spares.
pub fn Pack.usable_gas(self) -> Int {
  claim result == @exact_usable_gas()

  @slots.sum(slot => if slot.status is :usable { slot.canister.gas.total() } else { 0 })
}

// Says that the reserve is all there, or as much of it as `earlier` had, and that each
// spare is as it was.
pub spec fn Pack.keeps_reserve_of(self, earlier: Pack) -> Bool {
  @reserve == earlier.reserve
    and @exact_usable_gas() >= min(earlier.exact_usable_gas(), @reserve)
    and @slots.size >= earlier.slots.size
    and every i in 0..earlier.slots.size {
      if earlier.slots[i].status is :spare { @slots[i] == earlier.slots[i] }
    }
}

// Says that each canister that `earlier` had is of the same kind and has gained no fuel, and that
// one that had been left behind is still there, untouched.
pub spec fn Pack.descends_from(self, earlier: Pack) -> Bool {
  @slots.size >= earlier.slots.size and every i, before in earlier.slots {
    @slots[i].canister.kind == before.canister.kind
      and @slots[i].canister.gas.is_part_of(before.canister.gas)
      and if before.status is :left_behind { @slots[i] == before }
  }
}

// Says that the reserve would still be there after this burn of the canister in `slot`.
spec fn Pack.leaves_reserve(self, slot: Int, burn: Burn) -> Bool {
  used = @slots[slot].canister.gas.by_fuel.sum() - burn.last().state.gas.by_fuel.sum()
  used <= @exact_usable_gas() - @reserve
}

// Says that the burn cooks the meal from a usable canister's own blend, adds no fuel to it, and
// leaves the reserve.
pub spec fn Pack.cooks_with(self, chosen: Attempt, gear: Gear, meal: Meal) -> Bool {
  @slots.get(chosen.slot) is some(slot)
    and slot.status is :usable
    and chosen.burn.lasts(gear, slot.canister, meal)
    and chosen.burn.last().state.gas.is_part_of(slot.canister.gas)
    and @leaves_reserve(chosen.slot, chosen.burn)
    and chosen.burn.ending is :ready
    and not chosen.needs_reserve
}

// Says that the attempt is a usable canister's burn, and that it dies or needs the reserve.
pub spec fn Pack.fails_with(self, attempt: Attempt, gear: Gear, meal: Meal) -> Bool {
  slot = @slots.get(attempt.slot) else return false
  if slot.status is not :usable { return false }
  if attempt.burn.ending is not :ready { return attempt.burn.dies(gear, slot.canister, meal) }
  attempt.needs_reserve
    and attempt.burn.lasts(gear, slot.canister, meal)
    and not @leaves_reserve(attempt.slot, attempt.burn)
}

// Says that the outcome is true of this pack. A meal is only missed if every usable canister fails.
pub spec fn Pack.gives(self, outcome: Outcome, gear: Gear, meal: Meal) -> Bool {
  match outcome {
    :cooked(chosen) => @cooks_with(chosen, gear, meal)
    :missed(attempts) => (every attempt in attempts { @fails_with(attempt, gear, meal) })
      and every i, slot in @slots {
        if slot.status is :usable {
          any attempt in attempts { attempt.slot == i }
        }
      }
  }
}

// She never goes without a meal that could be cooked, by any burn of any canister that she may use.
pub proof fn no_meal_is_missed_needlessly(
  pack: Pack,
  attempts: List<Attempt>,
  other: Attempt,
  gear: Gear,
  meal: Meal,
) {
  require pack.gives(:missed(attempts), gear, meal)
  claim not pack.cooks_with(other, gear, meal)

  if pack.cooks_with(other, gear, meal) {
    prove every attempt in attempts { attempt.slot != other.slot } by {
      has_one_course(other.burn, attempt.burn, gear, pack.slots[other.slot].canister, meal)
    }
  }
}

pub spec fn Pack.with_gas(self, at: Size, gas: Gas) -> Pack {
  slot = @slots.get(at) else return self
  canister = Canister { ..slot.canister, gas }
  Pack { ..self, slots: @slots.with_item_at(at, Slot { ..slot, canister }) }
}

// Returns the pack after a meal. A burn leaves its last blend in its own canister, and nothing else
// changes.
pub spec fn Pack.after_meal(self, outcome: Outcome) -> Pack {
  :cooked(chosen) = outcome else return self
  last = chosen.burn.readings.last() else return self
  @with_gas(chosen.slot, last.state.gas)
}

// Says that the two packs differ only in their gas.
pub spec fn Pack.has_canisters_of(self, other: Pack) -> Bool {
  @reserve == other.reserve and @slots.size == other.slots.size and every i, slot in other.slots {
    @slots[i].status == slot.status and @slots[i].canister.kind == slot.canister.kind
  }
}

pub spec fn Pack.after_meals(self, outcomes: [Outcome]) -> Pack {
  claim result.has_canisters_of(self)

  last = outcomes.last() else return self
  @after_meals(outcomes[..outcomes.size - 1]).after_meal(last)
}

pub fn Attempt.is_cooked(self) -> Bool { @burn.ending is :ready and not @needs_reserve }

pub fn Pack.attempt(self, gear: Gear, meal: Meal, slot: Size) -> Attempt {
  claim result.slot == slot
  claim if @slots[slot].status is :usable {
    if result.is_cooked() {
      @cooks_with(result, gear, meal)
    } else {
      @fails_with(result, gear, meal)
    }
  }

  canister = @slots[slot].canister
  burn = simulate_burn(gear, canister, meal)
  needs_reserve = burn.ending is :ready
    and @usable_gas() - canister.gas.total() + burn.last().state.gas.total() < @reserve
  Attempt { slot, burn, needs_reserve }
}

// Tries each usable canister.
pub fn Pack.attempts(self, gear: Gear, meal: Meal) -> List<Attempt> {
  var attempts = List<Attempt>()
  for i, slot in @slots {
    if slot.status is :usable { attempts.push(@attempt(gear, meal, i)) }
  }

  attempts
}

// Picks the suggested canister if it can cook the meal, and otherwise the first that can.
fn Pack.choose(self, gear: Gear, meal: Meal, suggested: Size?) -> Outcome {
  claim @gives(result, gear, meal)

  if suggested is some(slot) and @slots[slot].status is :usable {
    attempt = @attempt(gear, meal, slot)
    if attempt.is_cooked() { return :cooked(attempt) }
  }

  var failures = List<Attempt>()
  for slot in 0..@slots.size {
    invariant every attempt in failures { @fails_with(attempt, gear, meal) }

    if @slots[slot].status is not :usable { continue }
    attempt = @attempt(gear, meal, slot)
    if attempt.is_cooked() { return :cooked(attempt) }
    failures.push(attempt)
  }

  :missed(failures)
}

pub fn Pack.cook(edit self, gear: Gear, meal: Meal, suggested: Size?) -> Outcome {
  claim @keeps_reserve_of(old self)
  claim @slots.size == (old @slots).size
  claim self == (old self).after_meal(result) and @descends_from(old self)
  claim (old self).gives(result, gear, meal)

  outcome = @choose(gear, meal, suggested)
  if outcome is :cooked(chosen) {
    @slots[chosen.slot].canister.gas = chosen.burn.last().state.gas
  }

  outcome
}

// Leaves a canister with just this gas, even if that's less than the reserve. The plan's own pack
// is never drained, only a cold spell's or one that retraces the plan.
pub fn Pack.drain(edit self, slot: Size, left: Gas) {
  proved require slot < @slots.size and left.is_part_of(@slots[slot].canister.gas)
  claim self == (old self).with_gas(slot, left)

  @slots[slot].canister.gas = left
}

// Returns this pack once she has bought and left the same canisters as `other` has.
pub fn Pack.resupplied_as(self, other: Pack) -> Pack {
  claim result.is_resupplied_as(self, other)

  var pack = other
  for i, slot in @slots { pack.slots[i].canister.gas = slot.canister.gas }

  pack
}

// Says that this has the canisters of `other`, and that those which `before` had keep its gas.
pub spec fn Pack.is_resupplied_as(self, before: Pack, other: Pack) -> Bool {
  @has_canisters_of(other) and every i, slot in other.slots {
    @slots[i].canister.gas == (before.slots.get(i) else slot).canister.gas
  }
}

pub fn Pack.buy(edit self, gear: Gear, kind: Size) {
  claim @keeps_reserve_of(old self)
  claim @slots
    == old @slots
      + [Slot { canister: Canister { kind, gas: gear.kinds[kind].full }, status: :usable }]

  @slots.push(Slot { canister: Canister { kind, gas: gear.kinds[kind].full }, status: :usable })
}

// Leaves a canister behind, unless the reserve needs it.
pub fn Pack.leave(edit self, slot: Size) {
  claim @keeps_reserve_of(old self)
  claim @slots.size == (old @slots).size
  claim every i, before in old @slots {
    @slots[i] == before or (i == slot and @slots[i] == Slot { ..before, status: :left_behind })
  }

  gas = @slots[slot].canister.gas.total()
  if @slots[slot].status is :usable and (gas == 0 or @usable_gas() - gas >= @reserve) {
    @slots[slot].status = :left_behind
  }
}
