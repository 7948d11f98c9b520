// A plan for the hike so far, as the planner builds it.
//
// A draft decides what to carry in hindsight. When a meal needs a canister, the draft is charged
// for carrying it here, from the stop that sold it or from the last leg that it was carried on. A
// canister that's never needed again turns out to have been left at the next stop.
import ./booking { Booking }
import ./canister { Canister }
import ./demand { MealId }
import ./forecast { LegPlan }
import ./gas { Gas }
import ./meal { Weather }
import ./trip { Trip }

// The planner treats canisters as alike if they hold the same gas, to within this.
const micrograms_per_level = 10_000_000

pub data Purchase { leg: Size, position: Size }
pub type Source = packed(Size) | bought(Purchase)

// Each of these counts meals. They're compared in this order, and they all come ahead of weight.
pub data Losses {
  missed: Int = 0,
  at_risk: Int = 0,
  unlit: Int = 0,       // The reserve wouldn't light for these.
  cold_unlit: Int = 0,  // It wouldn't light for these in the cold spell.
}

Losses is Ordered

pub data Held {
  canister: Canister,
  cold: Canister? = none,  // Once it's been lit in a cold spell, this has that spell's gas.
  source: Source,
  next_leg: Size,  // This is the first leg that it hasn't been carried on.
  cooked: List<MealId> = [],
  booking: Booking = Booking {},  // A meal is taken off this once it's cooked.
}

// Drafts branch often, so they share their canisters.
pub data Draft {
  held: List<Frozen<Held>>,
  retired: Frozen<List<Frozen<Held>>>,  // No later meal will use these.
  losses: Losses = Losses {},           // Only the search's goals count as unlit here.
  gram_days: Int = 0,
  purchases: Int = 0,

  // The leg has to end with this much cold-spell gas, or a meal that counts as safe burned reserve.
  cold_floor: Int = 0,
}

pub fn Held.canister_in(self, weather: Weather) -> read Canister {
  if weather is :cold and @cold is some(cold) { cold } else { @canister }
}

pub fn Held.is_carried_on(self, leg: Size) -> Bool { @next_leg > leg }

// Returns the gram-days that it would add to carry this to the end of `leg`.
pub fn Held.cost_to_carry(self, trip: Trip, leg: Size) -> Int {
  trip.gear.weight_g(@canister) * trip.legs[@next_leg..leg + 1].sum(each_leg => each_leg.days)
}

// Returns a new canister of each kind that's been on sale by `leg`, from the last stop that had it.
pub fn offers(trip: Trip, leg: Size) -> List<Held> {
  var by_kind = Map<Size, Held>()
  for at in 0..=leg {
    stop = trip.legs[at].stop else continue
    for position, kind in stop.sells {
      canister = Canister { kind, gas: trip.gear.kinds[kind].full }
      by_kind[kind] = Held {
        canister,
        source: :bought(Purchase { leg: at, position }),
        next_leg: at,
      }
    }
  }

  by_kind.values()
}

// Starts a draft with her usable canisters. Any `bookings` are for those, in the order of her pack.
pub fn Draft.new(trip: Trip, bookings: [Booking] = []) -> Draft {
  var draft = Draft { held: [], retired: Frozen.of([]) }
  for at, slot in trip.pack.slots {
    if slot.status is not :usable { continue }
    draft.held.push(Frozen.of(Held { canister: slot.canister, source: :packed(at), next_leg: 0 }))

    // Without a stop, there's nowhere to leave it.
    if trip.legs[0].stop is none { draft.carry(trip, 0, draft.held.size - 1) }
  }

  for index, booking in bookings { draft.held[index].edit_value(held => held.booking = booking) }

  draft
}

// Returns the bookings with which each of her canisters would cook just what it does in this
// finished draft, for as long as it's carried here.
pub fn Draft.bookings_to_repeat(self, trip: Trip) -> List<Booking> {
  canisters = @retired.value + @held
  Draft(trip).held.map(packed => {
    held = canisters.first_where(held => held.source == packed.source)
      else panic("a draft keeps track of each of her canisters")
    Booking { meals: held.cooked, free_from_leg: held.next_leg }
  })
}

pub fn Draft.with_meal_missed(take self) -> Draft {
  @losses.missed += 1
  self
}

pub fn Draft.with_meal_at_risk(take self) -> Draft {
  @losses.at_risk += 1
  self
}

pub fn Draft.has_booking(self, meal: MealId) -> Bool {
  @held.any(held => held.booking.is_next(meal))
}

pub fn Draft.gas_where(self, weather: Weather, counts: fn(Held) -> Bool) -> Int {
  @held.sum(held => if counts(held.value) { held.canister_in(weather).gas.total() } else { 0 })
}

pub fn Draft.gas_carried_on(self, leg: Size, weather: Weather = :entered) -> Int {
  @gas_where(weather, held => held.is_carried_on(leg))
}

// Returns the kind and the rough level of each canister that's carried on `leg`.
pub fn Draft.load_on(self, leg: Size) -> List<(Size, Int)> {
  @held
    .filter(held => held.is_carried_on(leg))
    .map(held => (held.canister.kind, held.canister.gas.total() / micrograms_per_level))
    .sorted()
}

pub fn Draft.carry(edit self, trip: Trip, leg: Size, index: Size) {
  if @held[index].is_carried_on(leg) { return }
  @gram_days += @held[index].cost_to_carry(trip, leg)
  @held[index].edit_value(held => held.next_leg = leg + 1)
}

// Carries each canister that's booked, or saved for a later leg. She'll have it with her anyway, so
// it counts toward this leg's reserve.
pub fn Draft.carry_saved(edit self, trip: Trip, leg: Size) {
  for index in 0..@held.size {
    if not @held[index].booking.is_free_on(leg + 1) { @carry(trip, leg, index) }
  }
}

// Returns the new canister's index.
pub fn Draft.buy(edit self, offer: Held) -> Size {
  @purchases += 1
  @held.push(Frozen.of(offer))
  @held.size - 1
}

pub fn Draft.cook(edit self, index: Size, meal: MealId, left: Gas) {
  @held[index].edit_value(held => {
    held.canister.gas = left
    held.cooked.push(meal)
    held.booking.meals.retain(booked => booked != meal)
  })
}

// Follows a meal through the cold spell. This comes before `cook`, while a new canister is full.
pub fn Draft.cook_in_cold(edit self, trip: Trip, index: Size, left: Gas, is_safe: Bool) {
  before = @held[index].canister_in(:cold)
  if is_safe {
    @cold_floor = trip.pack.reserve
  } else {
    @losses.at_risk += 1
    @cold_floor -= before.gas.total() - left.total()
  }

  @held[index].edit_value(held => held.cold = Canister { kind: held.canister.kind, gas: left })
}

pub fn Draft.retire_where(edit self, is_spent: fn(Held) -> Bool) {
  spent = @held.filter(held => is_spent(held.value))
  if spent.is_empty() { return }
  @held.retain(held => not is_spent(held.value))
  @retired.edit_value(retired => retired.extend(spent))
}

pub fn Draft.to_plans(self, trip: Trip) -> List<LegPlan> {
  var plans = trip.legs.map(leg => LegPlan { suggestions: List.filled(leg.meals.size, none) })

  // A pack gives out slots in the order of purchase, which needn't be the order of first use.
  in_order = (@retired.value + @held).sorted_by(held => if held.source is :bought(purchase) {
    purchase.leg
  } else {
    0
  })

  var slots_taken = trip.pack.slots.size
  for held in in_order {
    slot = match held.source {
      :packed(at) => at
      :bought(purchase) => {
        plans[purchase.leg].buy.push(purchase.position)
        slots_taken += 1
        slots_taken - 1
      }
    }

    for id in held.cooked { plans[id.leg].suggestions[id.meal] = slot }
    if held.next_leg < plans.size { plans[held.next_leg].leave.push(slot) }
  }

  plans
}
