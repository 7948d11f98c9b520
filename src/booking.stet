// What one of her own canisters is saved for.
import ./demand { MealId }

// A canister with an empty booking isn't saved for anything.
pub data Booking {
  meals: List<MealId> = [],  // It cooks these in order, and no other meal until they're done.
  free_from_leg: Size = 0,   // Before this leg, what those meals leave is saved for the reserve.
}

pub fn Booking.is_next(self, meal: MealId) -> Bool { @meals.first() == meal }

// Says whether the canister may cook a meal that it isn't booked for.
pub fn Booking.is_free_on(self, leg: Size) -> Bool { @meals.is_empty() and leg >= @free_from_leg }

// Says whether the canister is needed on a later leg, for a meal or for the reserve.
pub fn Booking.lasts_past(self, leg: Size) -> Bool {
  @free_from_leg > leg or @meals.any(id => id.leg > leg)
}
