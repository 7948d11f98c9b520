import ./burn { simulate_burn }
import ./canister { Canister }
import ./drawn_trips { random_trip, trip_with_warm_spells, with_random_margins, with_warm_spells }
import ./forecast { Forecast }
import ./meal { Meal }
import ./pack { Pack, Slot }
import ./samples {
  blend, example, full, large, leg_with, sample_gear, summer, tea, trip_with, trip_with_pack,
  usable, winter, with_margin,
}
import ./exhaustive { best_score, fewest_losses }
import ./scores { expect_borne_out, score }
import ./trip { Leg }
import ./trip_file

fn forecast_for(trip: Trip) -> Forecast { follow(trip, plan(trip)) }

fn kinds_bought(forecast: Forecast) -> List<List<Size>> {
  forecast.legs.map(leg => leg.bought().map(slot => slot.canister.kind))
}

// What she buys and carries

test "one large canister beats two small ones, and the reserve counts" {
  (count, reserve_g, kind) = each((12, 0, summer), (12, 20, large), (16, 0, large))
  legs = [leg_with([winter, summer, large], List.filled(count, tea(450.0, 35.0)))]
  expect kinds_bought(forecast_for(trip_with([], reserve_g, legs))) == [[kind]]
}

test "winter gas is bought early if the last shop before the cold doesn't have it" {
  legs = [leg_with([winter, summer], []), leg_with([summer], [tea(500.0, -10.0)])]
  forecast = forecast_for(trip_with([], 0, legs))
  expect kinds_bought(forecast) == [[winter], []] and forecast.missed_meals() == 0
}

test "nothing is bought while what she has will do, or for a meal that nothing can cook" {
  legs = [
    leg_with([winter], [tea(500.0, 20.0)]),
    leg_with([winter], [tea(500.0, -45.0), tea(500.0, 20.0)]),
  ]
  forecast = forecast_for(trip_with([], 0, legs))
  expect kinds_bought(forecast) == [[winter], []] and forecast.missed_meals() == 1
}

test "a reserve can take several canisters" {
  expect kinds_bought(forecast_for(trip_with([], 250, [leg_with([summer], [])])))
    == [[summer, summer, summer]]
}

test "for the same weight, the plan buys fewer canisters" {
  var trip = trip_with([], 200, [leg_with([summer, large], [])])
  trip.gear.kinds[large].full = blend(0.0, 200.0)
  trip.gear.kinds[large].empty_g = 200.0
  expect kinds_bought(forecast_for(trip)) == [[large]]
}

test "an empty canister isn't carried on toward a reserve that's short" {
  empty = Slot { canister: Canister { kind: summer, gas: blend(0.0, 0.0) }, status: :usable }
  trip = trip_with_pack(Pack([empty], 20_000_000), [leg_with([], [])])
  expect forecast_for(trip).legs[0].start.slots[0].status == :left_behind
}

// Saving her own gas

test "the winter canister is saved for the cold meals" {
  meals = List.filled(9, tea(500.0, 25.0)) + List.filled(3, tea(500.0, -10.0))
  expect forecast_for(trip_with([winter, summer], 0, [leg_with(none, meals)])).missed_meals() == 0
}

test "her winter gas is saved for cold meals that are weeks away, if shops only sell summer gas" {
  warm = leg_with([summer], List.filled_by(30, i => tea(F64(300 + i % 3 * 200), 25.0)))
  legs = List.filled(3, warm) + [leg_with([summer], List.filled(4, tea(500.0, -4.0)))]
  expect forecast_for(trip_with([large], 20, legs)).missed_meals() == 0
}

test "her winter gas is saved for weeks, if only that would keep a meal out of risk" {
  warm = leg_with([summer], List.filled_by(20, i => tea(F64(300 + i % 3 * 200), 35.0)))
  chilly = leg_with([summer], List.filled(4, tea(200.0, 10.0)))
  trip = with_margin(trip_with([large], 0, [warm, warm, chilly]), 12)
  expect rank(trip, best_draft(trip, 4)).losses == Losses {}
}

test "her winter gas is saved for weeks, if only that would light as the reserve" {
  warm = leg_with([summer], List.filled_by(20, i => tea(F64(300 + i % 3 * 200), 25.0)))
  cold = leg_with([summer], [tea(each(500.0, 20_000.0), -10.0)])
  trip = trip_with([large], 200, [warm, warm, cold])
  forecast = forecast_for(trip)
  expect forecast.unlit_meals(trip) == 0
}

test "her other winter gas still cooks, if one canister will do as the reserve" {
  var trip = trip_file.parse(example())
  (winter_230, valley_230) = (1, 2)
  full_winter = Canister { kind: winter_230, gas: trip.gear.kinds[winter_230].full }
  trip.pack = Pack(List.filled(3, Slot { canister: full_winter, status: :usable }), 20_000_000)
  frost = List.filled_by(56, i => tea(if i % 2 == 0 { 500.0 } else { 700.0 }, -10.0, 2000))
  meals = (frost + [tea(500.0, -23.0, 2000)]).map(meal => Meal { ..meal, water_c: 5.0 })
  trip.legs = [Leg { ..leg_with([valley_230], meals), days: 29 }]
  result = score(trip, plan(trip))
  expect (result.losses.missed, result.losses.unlit) == (1, 0)
  expect result.gram_days / 29 <= 2620
}

// Guarding against a cold spell

test "stronger gas is bought at an earlier shop to take a meal out of risk" {
  legs = [leg_with([winter, summer], []), leg_with([summer], [tea(100.0, 8.0)])]
  expect kinds_bought(forecast_for(trip_with([], 0, legs))) == [[], [summer]]
  trip = with_margin(trip_with([], 0, legs), 5)
  expect kinds_bought(forecast_for(trip)) == [[winter], []]
  expect score(trip, plan(trip)).losses.at_risk == 0
}

test "more gas is bought, or kept, if colder snow would burn the reserve" {
  snow = Meal { ..tea(0.0, -1.0), snow_to_melt_g: 490.0 }
  base = if each(true, false) {
    trip_with([], 94, [leg_with([winter], [snow])])
  } else {
    trip_with([winter, summer], 94, [leg_with([], [snow])])
  }

  (margin, carried) = each((0, 1), (5, 2))
  trip = with_margin(base, margin)
  expect forecast_for(trip).legs[0].start.slots.count(slot => slot.status is :usable) == carried
  expect score(trip, plan(trip)).losses.at_risk == 0
}

// A reserve that lights

test "a reserve that lights is bought at an earlier shop, even for a meal that isn't cooked" {
  legs = [leg_with([winter, summer], []), leg_with([summer], [tea(20_000.0, -10.0)])]
  trip = trip_with([], 150, legs)
  forecast = forecast_for(trip)
  expect kinds_bought(forecast) == [[winter, winter], []]
  expect forecast.missed_meals() == 1 and forecast.unlit_meals(trip) == 0
}

test "a reserve that lights in the cold spell is bought, even for a meal that isn't cooked" {
  trip = trip_with([], 50, [leg_with([winter, summer], [tea(20_000.0, 6.0)])])
  expect kinds_bought(forecast_for(trip)) == [[summer]]
  expect kinds_bought(forecast_for(with_margin(trip, 5))) == [[winter]]
}

test "a meal that's too cold for any gas doesn't stop the reserve from lighting for the rest" {
  meals = [tea(500.0, -45.0), tea(500.0, -10.0)]
  trip = trip_with([], 100, [leg_with([winter, summer], meals)])
  forecast = forecast_for(trip)
  expect kinds_bought(forecast) == [[winter, winter]] and forecast.unlit_meals(trip) == 1
}

test "a meal is cooked even if that leaves a reserve that won't light" {
  trip = trip_with([winter, summer], 100, [leg_with(none, [tea(500.0, -10.0)])])
  forecast = forecast_for(trip)
  expect forecast.missed_meals() == 0 and forecast.unlit_meals(trip) == 1
}

test "a draft is charged early for the gas that its reserve will need in order to light" {
  trip = trip_with([], 50, [leg_with([winter, summer], [tea(500.0, 25.0), tea(500.0, -5.0)])])
  draft = search(trip, :reserve_that_lights, 1)
  expect kinds_bought(follow(trip, draft.to_plans(trip))) == [[winter]]
}

// The fallback, which repeats an earlier draft

test "repeating a draft's use of her canisters loses no meal, and no lit reserve" (seed: u64) {
  trip = trip_with_warm_spells(seed)
  first = search(trip, :any_reserve, 2)
  second = beam_search(trip, first.bookings_to_repeat(trip), :reserve_that_lights, 2)
  losses = rank(trip, second).losses
  expect (losses.missed, losses.unlit) <= (first.losses.missed, rank(trip, first).losses.unlit)
  expect_borne_out(trip, second)
}

test "repeating the usual draft with a margin loses no more, and is borne out" (seed: u64) {
  trip = with_random_margins(random_trip(seed, 3, 4), seed)
  usual = usual_draft(trip.without_margin(), 2)
  guarded = beam_search(trip, usual.bookings_to_repeat(trip), :reserve_that_lights, 2)
  expect rank(trip, guarded).losses <= rank(trip, usual).losses
  expect_borne_out(trip, guarded)
}

// The forecast agrees with the draft

test "the forecast bears out what the planner expected" (seed: u64) {
  trip = random_trip(seed, 3, 4)
  expect_borne_out(trip, best_draft(trip, 6))
}

test "the forecast bears out a plan with a spare or a low canister, and a stop with no gas" {
  low = Slot {
    canister: Canister { kind: summer, gas: blend(0.0, each(0.0, 5.0, 30.0)) },
    status: :usable,
  }

  other = Slot { ..usable(winter), status: each(:usable, :spare) }
  pack = Pack([other, low], each(0, 30, 125, 200) * 1_000_000)
  meals = [tea(500.0, 20.0), tea(500.0, -5.0)]
  legs = [leg_with(none, meals), leg_with([], meals), leg_with([summer], meals)]
  trip = trip_with_pack(pack, legs)
  expect_borne_out(trip, best_draft(trip, 6))
}

test "the cold spell bears out what the planner expected" (seed: u64) {
  trip = with_random_margins(random_trip(seed, 3, 4), seed)
  expect_borne_out(trip, search(trip, :reserve_that_lights, 3))
}

test "the cold spell bears out a plan that comes within a gram of burning the reserve" {
  snow = Meal { ..tea(0.0, -1.0), snow_to_melt_g: 490.0 }
  legs = [leg_with([], [snow, tea(100.0, -18.0)]), leg_with([], [snow])]
  reserve = each(86, 92, 93, 186, 192, 193) * 1_000_000 + each(0..10) * 100_000
  pack = Pack([usable(winter), usable(summer)], reserve)
  trip = with_margin(trip_with_pack(pack, legs), 8)
  expect_borne_out(trip, search(trip, :reserve_that_lights, 3))
}

// As good as trying everything

test "with a fixed pack, the search cooks as many meals as trying every choice does" {
  meals = random_trip(u64(each(0..12)), 1, 5).legs[0].meals
  trip = trip_with([winter, summer], 100, [leg_with(none, meals)])
  expect score(trip, plan(trip)) == best_score(trip, 0)
}

test "with a shop, the plan carries as little as trying every purchase does" {
  meals = random_trip(u64(each(0..8)), 1, 3).legs[0].meals
  trip = trip_with([], 60, [leg_with([winter, summer, large], meals)])
  expect score(trip, plan(trip)) == best_score(trip, 3)
}

test "with margins and a fixed pack, the search does as well as trying every choice" {
  seed = u64(each(0..12))
  legs = [leg_with(none, random_trip(seed, 1, 5).legs[0].meals)]
  trip = with_random_margins(trip_with([winter, summer], 70, legs), seed)
  expect score(trip, plan(trip)) == best_score(trip, 0)
}

test "with margins and a shop, the search does as well as trying every purchase" {
  seed = u64(each(0..8))
  legs = [leg_with([winter, summer, large], random_trip(seed, 1, 2).legs[0].meals)]
  trip = with_random_margins(trip_with([], 80, legs), seed)
  expect score(trip, plan(trip)) == best_score(trip, 3)
}

// Narrow searches. On a short trip they have to drop drafts, as the real one does on a long trip.

test "even the narrowest search buys the reserve, and any meal that can be bought" (seed: u64) {
  trip = random_trip(seed, 3, 4)
  var sold = List<Size>()
  for i, leg in follow(trip, best_draft(trip, 1).to_plans(trip)).legs {
    if trip.legs[i].stop is some(stop) { sold.extend(stop.sells) }
    expect sold.is_empty() or leg.end.usable_gas() >= trip.pack.reserve
    for j, meal in trip.legs[i].meals {
      if sold.any(kind => simulate_burn(sample_gear, full(kind), meal).ending is :ready) {
        expect leg.outcomes[j] is :cooked(_)
      }

      if sold.any(kind => sample_gear.lights_for(full(kind), meal)) {
        expect reserve_lights(sample_gear, leg.end, meal)
      }
    }
  }
}

// She could buy gas for every meal that it can cook, and save her own for the rest.
test "no meal is lost to save weight, however narrow the search is" (seed: u64) {
  trip = trip_with_warm_spells(seed)
  forecast = follow(trip, best_draft(trip, 2).to_plans(trip))
  expect forecast.missed_meals() <= fewest_losses(trip).missed
}

test "meals come before the reserve, and that before weight, even in a narrow search" (seed: u64) {
  trip = trip_with_warm_spells(seed)
  expect score(trip, best_draft(trip, 2).to_plans(trip)).losses == fewest_losses(trip)
}

test "meals come before risk, and that before the reserve, even in a narrow search" (seed: u64) {
  set_time_limit(120s)

  // The warm spells have no margin, since the model branches on each meal that could be at risk.
  trip = with_warm_spells(with_random_margins(random_trip(seed, 3, 2), seed), seed)
  expect rank(trip, best_draft(trip, 2)).losses == fewest_losses(trip)
}
