import ./beam { beam_search }
import ./cold_spell { follow_cold_spell }
import ./drawn_trips { random_trip, trip_with_warm_spells, with_random_margins, with_warm_spells }
import ./forecast { follow }
import ./planner { best_draft }
import ./samples { full, large, leg_with, summer, tea, trip_with, winter, with_margin }
import ./scores { expect_borne_out }

test "a search with a ration's bookings misses no more than it did, and is borne out" (seed: u64) {
  trip = trip_with_warm_spells(seed)
  aim = each(Aim.all)
  rationed = Ration(trip, aim)
  draft = beam_search(trip, rationed.bookings, aim, 2)
  expect (draft.losses.missed, draft.losses.unlit)
    <= (rationed.losses.missed, rationed.losses.unlit)
  expect_borne_out(trip, draft)
}

// Runs the test once with each of the yardsticks that a ration may use.
fn each_yardstick(trip: Trip) -> Yardstick {
  if each(true, false) { return :pressure(coldest_pressures(trip)) }
  own = Draft(trip).held.map(held => held.canister)
  :outlook(Outlook(trip.gear, own, demands_on_own_gas(trip)))
}

test "a booked canister takes meals out of risk, for as long as it can keep its booking" {
  legs = [leg_with([summer], List.filled(20, tea(300.0, 14.0)) + [tea(300.0, -5.0)])]
  trip = with_margin(trip_with([winter], 0, legs), 8)
  essential = essential_bookings(trip, best_draft(trip, 2))
  expect essential[0].meals == [MealId { leg: 0, meal: 20 }]
  rationed = share_out(trip, essential, :reserve_that_lights, each_yardstick(trip))
  expect rationed.losses.missed == 0 and rationed.bookings[0].meals.size > 1
  one_more = [MealId { leg: 0, meal: 0 }] + rationed.bookings[0].meals
  expect not cooks_all(trip, winter, full(winter).gas, one_more)
}

test "a ration that starts with some of the usual bookings is borne out" (seed: u64) {
  trip = with_warm_spells(with_random_margins(random_trip(seed, 3, 2), seed), seed)
  usual = best_draft(trip.without_margin(), 2)
  later = essential_bookings(trip, usual)
    .map(booking => Booking { meals: booking.meals.filter(id => id.leg > 0) })

  rationed = share_out(trip, later, :reserve_that_lights, each_yardstick(trip))
  expect_borne_out(trip, beam_search(trip, rationed.bookings, :reserve_that_lights, 2))
}

test "a ration saves no more for the reserve than it takes" {
  (reserve_g, saved) = each((20, [0, 1, 0]), (150, [0, 0, 1]), (300, [0, 1, 1]), (500, [1, 1, 1]))
  trip = trip_with([large, winter, large], reserve_g, [leg_with([summer], [tea(20_000.0, -5.0)])])
  expect Ration(trip, :reserve_that_lights).bookings.map(booking => booking.free_from_leg) == saved
}

test "what's saved for a later leg also serves as an earlier one's reserve" {
  // Only winter gas lights on the second leg, but a large canister would do for the first.
  legs = [-5.0, -20.0].map(air_c => leg_with([summer], [tea(20_000.0, air_c)]))
  trip = trip_with([large, winter], 20, legs)
  expect Ration(trip, :reserve_that_lights).bookings.map(booking => booking.free_from_leg) == [0, 2]
}

test "cooking a draft's meals again gives each leg's gas, in the cold spell too" (seed: u64) {
  var trip = with_random_margins(random_trip(seed, 3, 2), seed)
  for edit leg in trip.legs {
    if edit leg.stop is some(stop) { stop.sells = [] }
  }

  yardstick = Yardstick.pressure(coldest_pressures(trip))
  stages = List.filled_by(trip.legs.size, leg => Stage(trip, leg, :any_reserve, yardstick, 2))
  finished = beam_search(trip, [], :any_reserve, 2)
  forecast = follow(trip, finished.to_plans(trip))
  spell = follow_cold_spell(trip, forecast)
  ends = leg_ends(trip, stages, finished)
  for leg in 0..trip.legs.size {
    held = ends[leg].held
    expect held.map(one => one.canister) == forecast.legs[leg].end.slots.map(slot => slot.canister)
    expect held.map(one => copy one.canister_in(:cold))
      == spell.legs[leg].end.slots.map(slot => slot.canister)
  }
}
