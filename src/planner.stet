// Searches for the plan that cooks the most meals, then has the fewest at risk, then has a reserve
// that lights for the most, in the entered weather and then in the cold spell, then carries the
// least, then buys the fewest canisters. It's a beam search: each meal branches every draft, and
// the most promising are kept.
import parallel
import ./booking { Booking }
import ./burn { Gear, simulate_burn }
import ./canister { Canister }
import ./cold_spell { follow_cold_spell }
import ./demand { Demand, MealId, demands_on_leg }
import ./draft { Draft, Held, Losses, offers }
import ./forecast { LegPlan, follow }
import ./gas { Gas, to_grams }
import ./goals { Aim, LightingGoals, lighting_goals }
import ./meal { Meal, Weather }
import ./outlook { Outlook }
import ./reserve { reserve_lights }
import ./trip { Trip }

const beam_width = 256

// This many drafts that carry much the same canisters go ahead of the rest, so that one choice of
// canisters can't crowd out all the others.
const drafts_per_load = 2

// How the search tells which of two drafts has the better gas left. `pressure` holds each fuel's
// vapor pressure. An `outlook` only knows her own canisters, so it's just for a ration.
type Yardstick = pressure(List<F64>) | outlook(Outlook)

// What the search needs to know on one leg.
type Stage {
  trip: read Trip,
  leg: Size,
  offers: List<Held>,
  can_buy_reserve: Bool,  // She has passed a shop, so `cover_reserve` can make it up in hindsight.
  goals: LightingGoals,
  yardstick: read Yardstick,
  width: Int,
}

fn Stage.new(trip: Trip, leg: Size, aim: Aim, yardstick: Yardstick, width: Int) -> Stage {
  on_sale = offers(trip, leg)
  goals = match aim {
    :any_reserve => LightingGoals {}
    :reserve_that_lights => lighting_goals(trip, leg)
  }

  Stage {
    trip,
    leg,
    can_buy_reserve: not on_sale.is_empty(),
    offers: on_sale,
    goals,
    yardstick,
    width,
  }
}

// Returns a stage on which no draft buys a canister. It keeps `can_buy_reserve`, since a ration
// only books her own gas, and the search that follows those bookings does buy the reserve.
fn Stage.without_offers(take self) -> Stage { Stage { ..self, offers: [] } }

pub fn plan(trip: Trip) -> List<LegPlan> { best_draft(trip, beam_width).to_plans(trip) }

// Guarding against the cold could use up gas that a later meal needs. So the trip is first planned
// with no margin, and any other plan has to do better than that.
fn best_draft(trip: Trip, width: Int) -> Draft {
  // Asking for a margin never costs her a meal.
  claim if trip.has_margin {
    follow(trip, result.to_plans(trip)).missed_meals()
      <= follow(trip, usual_draft(trip.without_margin(), width).to_plans(trip)).missed_meals()
  }

  // Nor does a reserve that lights.
  claim if not trip.has_margin {
    follow(trip, result.to_plans(trip)).missed_meals()
      <= follow(trip, search(trip, :any_reserve, width).to_plans(trip)).missed_meals()
  }

  if not trip.has_margin { return usual_draft(trip, width) }
  usual = usual_draft(trip.without_margin(), width)
  usual_rank = rank(trip, usual)
  if usual_rank.losses is Losses { at_risk: 0, unlit: 0, cold_unlit: 0, .. } { return usual }
  var guarded = search(trip, :reserve_that_lights, width, usual)

  // As a last resort, she uses her own gas as usual, and only her purchases guard against the cold.
  if rank(trip, guarded).losses > usual_rank.losses {
    guarded = complete(trip, usual.bookings_to_repeat(trip), :reserve_that_lights, width)
  }

  if rank(trip, guarded) < usual_rank { guarded } else { usual }
}

// Aiming for a reserve that lights could crowd out a draft that goes on to cook more. So the first
// search pays it no heed, and any second one has to do better than that.
fn usual_draft(trip: Trip, width: Int) -> Draft {
  // She never goes without a meal just so that her reserve will light.
  claim follow(trip, result.to_plans(trip)).missed_meals()
    <= follow(trip, search(trip, :any_reserve, width).to_plans(trip)).missed_meals()

  first = search(trip, :any_reserve, width)
  if meets_lighting_goals(trip, first) { return first }
  var second = search(trip, :reserve_that_lights, width)

  // If that did worse, she can use her own gas as at first, and still buy a reserve that lights.
  first_rank = rank(trip, first)
  if rank(trip, second).losses > first_rank.losses {
    second = complete(trip, first.bookings_to_repeat(trip), :reserve_that_lights, width)
  }

  if rank(trip, second) < first_rank { second } else { first }
}

fn meets_lighting_goals(trip: Trip, draft: Draft) -> Bool {
  for i, leg in follow(trip, draft.to_plans(trip)).legs {
    goals = lighting_goals(trip, i)
    for goal in goals.from_shop + goals.from_pack {
      if not reserve_lights(trip.gear, leg.end, goal.meal) { return false }
    }
  }

  true
}

// The better of two finished drafts has the lower rank.
data Rank { losses: Losses, gram_days: Int, purchases: Int }

Rank is Ordered

fn rank(trip: Trip, draft: Draft) -> Rank {
  forecast = follow(trip, draft.to_plans(trip))
  var losses = Losses { missed: forecast.missed_meals(), unlit: forecast.unlit_meals(trip) }
  if trip.has_margin {
    spell = follow_cold_spell(trip, forecast)
    losses.at_risk = spell.meals_at_risk()
    losses.cold_unlit = spell.unlit_meals(trip)
  }

  Rank { losses, gram_days: draft.gram_days, purchases: draft.purchases }
}

// A search that favors light drafts can use up her own canisters long before the meals that nothing
// else can cook, or light for. If that costs a meal or a goal, this searches again with them booked
// for those meals. If the trip has a margin, `usual` is its draft with none.
fn search(trip: Trip, aim: Aim, width: Int, usual: Draft? = none) -> Draft {
  lightest = complete(trip, [], aim, width)

  // It only learns late what she has to carry for a goal, and may have bought gas in the meantime.
  may_be_heavy = aim is :reserve_that_lights and reserve_needs_own_gas(trip)
  if lightest.losses == Losses {} and not may_be_heavy { return lightest }
  rationed = ration(trip, aim, usual)
  if lightest.losses <= rationed.losses and not may_be_heavy { return lightest }
  booked = complete(trip, rationed.bookings, aim, width)
  if rank(trip, booked) < rank(trip, lightest) { booked } else { lightest }
}

// Says whether she can buy gas by some leg, but only her own would meet one of its goals.
fn reserve_needs_own_gas(trip: Trip) -> Bool {
  any leg in 0..trip.legs.size {
    not offers(trip, leg).is_empty() and not lighting_goals(trip, leg).from_pack.is_empty()
  }
}

fn any_cooks(gear: Gear, choices: [Held], meal: Meal) -> Bool {
  choices.any(held => gas_after(gear, held.canister, meal) is not none)
}

fn complete(trip: Trip, bookings: [Booking], aim: Aim, width: Int) -> Draft {
  yardstick = Yardstick.pressure(coldest_pressures(trip))
  var drafts: List<Draft> = [Draft(trip, bookings)]
  for leg in 0..trip.legs.size {
    stage = Stage(trip, leg, aim, yardstick, width)
    for edit draft in drafts {
      draft.retire_where(held => stage.is_spent(held))
      draft.carry_saved(trip, leg)
      draft.cold_floor = 0
    }

    for meal in 0..trip.legs[leg].meals.size { drafts = stage.serve(drafts, meal) }
    drafts = stage.cover_reserve(drafts)
  }

  drafts[0]
}

// There's a booking for each of her usable canisters. `losses` is what she'd still lose with them.
data Ration { bookings: List<Booking>, losses: Losses }

// Shares her own canisters among just the meals that no new one can cook without risk.
fn ration(trip: Trip, aim: Aim, usual: Draft? = none) -> Ration {
  by_pressure = ration_by(trip, aim, usual, :pressure(coldest_pressures(trip)))
  own = Draft(trip).held.map(held => held.value)
  demands = demands_on_own_gas(trip)
  if by_pressure.losses <= least_losses(trip.gear, own, demands) { return by_pressure }

  // That may have kept gas that starts strong and soon fades, and burned the gas that would last.
  outlook = Outlook(trip.gear, own.map(held => held.canister), demands)
  by_outlook = ration_by(trip, aim, usual, :outlook(outlook))
  if by_outlook.losses < by_pressure.losses { by_outlook } else { by_pressure }
}

fn demands_on_own_gas(trip: Trip) -> List<Demand> {
  var demands = List<Demand>()
  for leg in 0..trip.legs.size {
    on_sale = offers(trip, leg)
    for demand in demands_on_leg(trip, leg) {
      if not any_cooks(trip.gear, on_sale, demand.meal) { demands.push(demand) }
    }
  }

  demands
}

// Counts the meals that are missed or at risk even if her canisters are saved just for them.
fn least_losses(gear: Gear, own: [Held], demands: [Demand]) -> Losses {
  hopeless = demands.filter(demand => not any_cooks(gear, own, demand.meal))
  missed = hopeless.count(demand => demand.weather is :entered)
  lost = Set.of(hopeless.map(demand => demand.id)).size
  Losses { missed, at_risk: lost - missed }
}

fn ration_by(trip: Trip, aim: Aim, usual: Draft?, yardstick: Yardstick) -> Ration {
  rationed = share_out(trip, [], aim, yardstick)

  // Meals at risk can use up her gas too, so those that nothing else can cook may have to go first.
  if usual is some(known) and rationed.losses.missed > known.losses.missed {
    return share_out(trip, essential_bookings(trip, known), aim, yardstick)
  }

  rationed
}

// Books each of her canisters for those of its meals in `usual` that no new one can cook.
fn essential_bookings(trip: Trip, usual: Draft) -> List<Booking> {
  usual.bookings_to_repeat(trip)
    .map(booking => Booking { meals: booking.meals.filter(id => needs_own_gas(trip, id)) })
}

fn needs_own_gas(trip: Trip, id: MealId) -> Bool {
  not any_cooks(trip.gear, offers(trip, id.leg), trip.legs[id.leg].meals[id.meal])
}

// Runs the beam search on her own canisters alone. It skips each meal that a new canister can cook
// without risk.
fn share_out(trip: Trip, booked_first: [Booking], aim: Aim, yardstick: Yardstick) -> Ration {
  // Her canisters are all carried to the end, so that weight plays no part.
  var start = Draft(trip, booked_first)
  for index in 0..start.held.size { start.carry(trip, trip.legs.size - 1, index) }

  var drafts: List<Draft> = [start], stages = List<Stage>()
  for leg in 0..trip.legs.size {
    shops = Stage(trip, leg, aim, yardstick, beam_width)
    stage = shops.without_offers()
    for i, meal in trip.legs[leg].meals {
      new = shops.try_each_canister([], meal)
      if new.entered.is_empty() {
        drafts = stage.serve(drafts, i)
      } else if trip.has_margin and new.cold.is_empty() {
        drafts = stage.protect(drafts, i)
      }
    }

    for edit draft in drafts { stage.count_lost_goals(edit draft) }
    stages.push(stage)
  }

  Ration { bookings: bookings_for(trip, stages, drafts[0]), losses: drafts[0].losses }
}

// Books each of her canisters for the meals that it cooks in `best`, and for the goals it meets.
fn bookings_for(trip: Trip, stages: [Stage], best: Draft) -> List<Booking> {
  var bookings = best.held.map(held => Booking { meals: held.cooked })
  if stages.all(stage => stage.goals.from_pack.is_empty()) { return bookings }

  // This goes backward, since what's saved for a later leg is also there for the earlier ones.
  for leg, at_end in reverse leg_ends(trip, stages, best) {
    save_reserve(stages[leg], at_end, edit bookings)
  }

  bookings
}

// Cooks the meals of `finished` again, to find the gas that it had at the end of each leg.
fn leg_ends(trip: Trip, stages: [Stage], finished: Draft) -> List<Draft> {
  var draft = Draft(trip), ends = List<Draft>()
  for leg, stage in stages {
    for meal in 0..trip.legs[leg].meals.size {
      id = MealId { leg, meal }
      index = finished.held.find_where(held => held.cooked.has(id)) else continue
      just_that = Draft { ..draft, held: [draft.held[index]] }
      trials = stage.try_each_canister([just_that], trip.legs[leg].meals[meal])
      stage.cook(edit draft, index, id, trials)
    }

    ends.push(draft)
  }

  ends
}

// Returns each fuel's vapor pressure at the hike's coldest meal.
fn coldest_pressures(trip: Trip) -> List<F64> {
  coldest = trip.legs.flat_map(leg => leg.meals).min_by(meal => meal.lit_at_c())
    else return List.filled(trip.gear.fuels.size, 1.0)
  trip.gear.fuels.map(fuel => {
    fuel.vapor_kpa(coldest.lit_at_c()) else panic("the data covers each meal's temperature")
  })
}

// Returns none if the canister can't cook the meal.
fn gas_after(gear: Gear, canister: Canister, meal: Meal) -> Gas? {
  burn = simulate_burn(gear, canister, meal)
  if burn.ending is :ready { burn.last().state.gas } else { none }
}

fn cooks_all(trip: Trip, kind: Size, gas: Gas, meals: [MealId]) -> Bool {
  var canister = Canister { kind, gas }
  for id in meals {
    canister.gas =
      gas_after(trip.gear, canister, trip.legs[id.leg].meals[id.meal]) else return false
  }

  true
}

// A canister is of no more use if it's empty, or if a new one like it would be less to carry.
fn Stage.is_spent(self, held: Held) -> Bool {
  if not held.booking.is_free_on(@leg) { return false }
  held.canister.gas.total() == 0 or @offers.any(offer => {
    offer.canister.kind == held.canister.kind
      and offer.cost_to_carry(@trip, @leg) < held.cost_to_carry(@trip, @leg)
  })
}

// What each canister would have left after one meal.
data Trials {
  entered: Map<Canister, Gas>,          // This has those that can cook it.
  cold: Map<Canister, Gas> = Map(),     // This has those that can in the cold spell, by its gas.
  at_risk: Map<Canister, Gas> = Map(),  // This has those that might be at risk, by the same gas.
}

fn Trials.cooks_in_cold(self, held: Held) -> Bool { @cold.has(held.canister_in(:cold)) }

// Branches each draft on every canister, held or new, that can cook the meal. It takes no risk that
// a new canister would avoid.
fn Stage.serve(self, drafts: [Draft], meal: Size) -> List<Draft> {
  meals = @trip.legs[@leg].meals
  trials = @try_each_canister(drafts, meals[meal])
  can_buy_safety = @offers.any(offer => trials.cooks_in_cold(offer))
  id = MealId { leg: @leg, meal }
  var branches = List<Draft>()
  for draft in drafts {
    is_booked = draft.has_booking(id)
    var ways = @ways_to_cook(draft, id, trials, held => {
      if is_booked { return held.booking.is_next(id) }
      held.booking.is_free_on(@leg) and (not can_buy_safety or trials.cooks_in_cold(held))
    })

    // No meal is skipped to keep a booking.
    if ways.is_empty() { ways = @ways_to_cook(draft, id, trials, _ => true) }
    if ways.is_empty() { branches.push(draft.with_meal_missed()) }
    branches.append(ways)
  }

  @most_promising(branches, meals[meal + 1..])
}

// Rations a meal that a shop's gas would cook, but at risk. Each draft can take that risk, or use
// one of her canisters that avoids it, and can still cook the meals that it's booked for.
fn Stage.protect(self, drafts: [Draft], meal: Size) -> List<Draft> {
  meals = @trip.legs[@leg].meals
  trials = @try_each_canister(drafts, meals[meal])
  id = MealId { leg: @leg, meal }
  var has_enough = Map<Held, Bool>(), branches = List<Draft>()
  for draft in drafts {
    ways = @ways_to_cook(draft, id, trials, held => {
      if not trials.cooks_in_cold(held) { return false }
      held.booking.meals.is_empty() or has_enough.get_or_insert_by(held, () => {
        gas = trials.entered.get(held.canister) else return false
        cooks_all(@trip, held.canister.kind, gas, held.booking.meals)
      })
    })

    branches.append(ways)
    branches.push(draft.with_meal_at_risk())
  }

  @most_promising(branches, meals[meal + 1..])
}

// Returns a branch of the draft for each allowed canister that can cook the meal.
fn Stage.ways_to_cook(
  self,
  draft: Draft,
  id: MealId,
  trials: Trials,
  is_allowed: fn(Held) -> Bool,
) -> List<Draft> {
  var branches = List<Draft>()
  @for_each_choice(
    draft,
    held => is_allowed(held)
      and trials.entered.get(held.canister) is some(left)
      and @leaves_reserve(draft, :entered, held.canister.gas.total() - left.total()),
    (take branch, index) => {
      @cook(edit branch, index, id, trials)
      branches.push(branch)
    },
  )

  branches
}

// The trials have to show that the canister at `index` can cook the meal.
fn Stage.cook(self, edit draft: Draft, index: Size, id: MealId, trials: Trials) {
  if @trip.has_margin { @follow_in_cold(edit draft, index, trials) }
  left = trials.entered.get(draft.held[index].canister) else panic("it was chosen for that")
  draft.cook(index, id, left)
}

fn Stage.follow_in_cold(self, edit draft: Draft, index: Size, trials: Trials) {
  cold = draft.held[index].canister_in(:cold)
  if trials.cold.get(cold) is some(left)
      and @leaves_reserve(draft, :cold, cold.gas.total() - left.total()) {
    draft.cook_in_cold(@trip, index, left, is_safe: true)
  } else {
    left = trials.at_risk.get(cold) else panic("it was tried for that")
    draft.cook_in_cold(@trip, index, left, is_safe: false)
  }
}

// Tries the meal on each canister that's held or on offer. Most drafts have most of their canisters
// in common, so this simulates far fewer burns than there are branches.
fn Stage.try_each_canister(self, drafts: [Draft], meal: Meal) -> Trials {
  gear = @trip.gear
  entered =
    burn_each(@canisters_where(drafts, :entered, _ => true), one => gas_after(gear, one, meal))
  if not @trip.has_margin { return Trials { entered } }

  cooking = @canisters_where(drafts, :cold, held => entered.has(held.canister))
  cold = burn_each(cooking, one => gas_after(gear, one, meal.in_cold_spell()))
  doubtful = cooking.filter(one => not (cold.has(one) and @can_buy_reserve))
  Trials { entered, cold, at_risk: burn_each(doubtful, one => simulate_burn(gear, one, meal).left) }
}

fn Stage.canisters_where(
  self,
  drafts: [Draft],
  weather: Weather,
  counts: fn(Held) -> Bool,
) -> List<Canister> {
  var canisters = Set.of(@offers.filter(counts).map(offer => offer.canister))
  for draft in drafts {
    for held in draft.held {
      if counts(held.value) { canisters.add(held.canister_in(weather)) }
    }
  }

  canisters.keys()
}

fn burn_each(
  canisters: [Canister],
  gas_left: pure fn(Canister) -> Gas? uses nothing,
) -> Map<Canister, Gas> {
  results = parallel.map(canisters, canister => gas_left(canister).map(left => (canister, left)))
  Map.of_pairs(results.filter_map(pair => pair))
}

// Says whether she can burn this much, and still end the leg with the reserve.
fn Stage.leaves_reserve(self, draft: Draft, weather: Weather, micrograms: Int) -> Bool {
  @can_buy_reserve or draft.gas_where(weather, _ => true) - micrograms >= @trip.pack.reserve
}

// For each suitable canister that's held or on offer, passes `add` a copy of the draft that carries
// it on this leg, and its index there.
fn Stage.for_each_choice(
  self,
  draft: Draft,
  is_suitable: fn(Held) -> Bool,
  add: fn(take Draft, Size),
) {
  for index, held in draft.held {
    if not is_suitable(held.value) { continue }
    var branch = draft
    branch.carry(@trip, @leg, index)
    add(branch, index)
  }

  for offer in @offers {
    if not is_suitable(offer) { continue }
    var branch = draft
    index = branch.buy(offer)
    branch.carry(@trip, @leg, index)
    add(branch, index)
  }
}

fn Stage.lights_for(self, held: Held, goal: Demand) -> Bool {
  @trip.gear.lights_for(held.canister_in(goal.weather), goal.meal)
}

// Says whether the goal would be met, if the draft carried all that it holds.
fn Stage.holds_reserve_for(self, draft: Draft, goal: Demand) -> Bool {
  draft.gas_where(goal.weather, held => @lights_for(held, goal)) >= @trip.pack.reserve
}

// Charges the draft for the goals that it no longer has the gas to meet.
fn Stage.count_lost_goals(self, edit draft: Draft) {
  for goal in @goals.from_pack {
    if @holds_reserve_for(draft, goal) { continue }
    match goal.weather {
      :entered => draft.losses.unlit += 1
      :cold => draft.losses.cold_unlit += 1
    }
  }
}

// Saves just enough of her canisters for the goals that they meet, as they are `at_end` of the leg.
// The rest stay free to cook, or she'd leave them behind and buy weaker gas in their place.
fn save_reserve(stage: Stage, at_end: Draft, edit bookings: List<Booking>) {
  met = stage.goals.from_pack.filter(goal => stage.holds_reserve_for(at_end, goal))

  // It's best to free those that have no meals, and of those the ones with the most gas.
  in_order = List
    .filled_by(bookings.size, i => Size(i))
    .filter(i => not bookings[i].lasts_past(stage.leg))
    .sorted_by(i => (not bookings[i].meals.is_empty(), -at_end.held[i].canister.gas.total()))
  var saved = at_end
  for i in in_order {
    var rest = saved
    rest.held.retain(held => held.source != at_end.held[i].source)
    if met.all(goal => stage.holds_reserve_for(rest, goal)) {
      saved = rest
    } else {
      bookings[i].free_from_leg = stage.leg + 1
    }
  }
}

// Returns how much more gas that lights the draft has to carry, to meet the goal.
fn Stage.lacks_for(self, draft: Draft, goal: Demand) -> Int {
  carried =
    draft.gas_where(goal.weather, held => held.is_carried_on(@leg) and @lights_for(held, goal))
  max(@trip.pack.reserve - carried, 0)
}

// Returns a goal that isn't met, but would be with more canisters.
fn Stage.open_goal(self, draft: Draft) -> read Demand? {
  @goals.from_shop.first_where(goal => @lacks_for(draft, goal) > 0)
    else @goals.from_pack.first_where(
      goal => @lacks_for(draft, goal) > 0 and @holds_reserve_for(draft, goal)
    )
}

// Adds canisters to each draft until it ends the leg with the reserve, and that lights for as many
// of the goals as it can, or until there are none to add.
fn Stage.cover_reserve(self, take drafts: List<Draft>) -> List<Draft> {
  for edit draft in drafts { @count_lost_goals(edit draft) }

  var finished = List<Draft>()
  while not drafts.is_empty() {
    var branches = List<Draft>()
    for draft in drafts {
      count_before = branches.size
      goal = @open_goal(draft)
      is_short = draft.gas_carried_on(@leg) < @trip.pack.reserve
        or draft.gas_carried_on(@leg, :cold) < draft.cold_floor
      if goal is not none or is_short {
        @for_each_choice(
          draft,
          held => not held.is_carried_on(@leg)
            and (goal.map(open => @lights_for(held, open)) else true),
          (take branch, _) => branches.push(branch),
        )
      }

      if branches.size == count_before { finished.push(draft) }
    }

    drafts = @most_promising(branches, [])
  }

  @most_promising(finished, [])
}

// Scores how well the canisters that are carried would do in the cold, so that the search prefers
// to spend the weakest gas first. `worths` remembers the outlook's scores, from meal `next` on.
fn Stage.strength(self, draft: Draft, next: MealId, edit worths: Map<(Size, Int), F64>) -> F64 {
  var strength = 0.0
  for index, held in draft.held {
    if not held.is_carried_on(@leg) { continue }
    gas = held.canister.gas
    match @yardstick {
      :pressure(kpa) => for i, mass in gas.by_fuel { strength += to_grams(mass) * kpa[i] }
      :outlook(outlook) => {
        left = gas.total()
        strength += worths.get_or_insert_by((index, left), () => outlook.worth(index, left, next))
      }
    }
  }

  strength
}

// Returns a low estimate of the grams of gas that these meals and the reserve call for.
fn Stage.gas_needed_g(self, meals: [Meal]) -> F64 {
  gear = @trip.gear
  best_kj_g = gear.fuels.max_by(fuel => fuel.heating_value_kj_g)?.heating_value_kj_g
    else panic("a trip has a fuel")
  pot_j_g = best_kj_g * 1000.0 * gear.stove.efficiency_percent / 100.0
  meals.sum(meal => meal.in_cold_spell().heat_needed_j()) / pot_j_g + to_grams(@trip.pack.reserve)
}

// Returns the fewest gram-days that one more gram of gas could cost, or 0 if none is on offer.
fn Stage.cost_per_gram(self) -> F64 {
  @offers
      .map(offer => F64(offer.cost_to_carry(@trip, @leg)) / to_grams(offer.canister.gas.total()))
      .min_by(cost => cost)
    else 0.0
}

type Ranked { draft: Draft, gram_days: F64, strength: F64 }

// Keeps at most `width` drafts, with the best one first.
fn Stage.most_promising(self, take drafts: List<Draft>, meals_to_come: [Meal]) -> List<Draft> {
  needed_g = @gas_needed_g(meals_to_come)
  cost_per_gram = @cost_per_gram()
  coldest_goal = (@goals.from_shop + @goals.from_pack).min_by(goal => goal.meal.lit_at_c())
  next = MealId { leg: @leg, meal: @trip.legs[@leg].meals.size - meals_to_come.size }
  var ranking = List<Ranked>(), worths = Map<(Size, Int), F64>()
  for draft in take drafts {
    lacking = coldest_goal.map(goal => @lacks_for(draft, goal)) else 0
    short_g = max(needed_g - to_grams(draft.gas_carried_on(@leg, :cold)), to_grams(lacking))
    gram_days = F64(draft.gram_days) + short_g * cost_per_gram
    strength = @strength(draft, next, edit worths)
    ranking.push(Ranked { draft, gram_days, strength })
  }

  ranking.sort_by(row => (row.draft.losses, row.gram_days, row.draft.purchases, -row.strength))

  var varied = List<Draft>(), similar = List<Draft>()
  var strengths_by_load = Map<List<(Size, Int)>, List<F64>>()
  for ranked in take ranking {
    edit strengths = strengths_by_load.get_or_insert(ranked.draft.load_on(@leg), [])
    if strengths.size < drafts_per_load and not strengths.has(ranked.strength) {
      strengths.push(ranked.strength)
      varied.push(ranked.draft)
    } else {
      similar.push(ranked.draft)
    }
  }

  varied.append(similar)
  varied.truncate(@width)
  varied
}
