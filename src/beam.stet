// The beam search. It goes through the hike once: each meal branches every draft, and the most
// promising are kept.
import parallel
import ./booking { Booking }
import ./burn { Gear, simulate_burn }
import ./canister { Canister }
import ./demand { Demand, MealId }
import ./draft { Draft, Held, offers }
import ./gas { Gas, to_grams }
import ./goals { Aim, LightingGoals, lighting_goals }
import ./meal { Meal, Weather }
import ./outlook { Outlook }
import ./trip { Trip }

pub const beam_width = 256

// This many drafts that carry much the same canisters go ahead of the rest, so that one choice of
// canisters can't crowd out all the others.
const drafts_per_load = 2

// How the search tells which of two drafts has the better gas left. `pressure` holds each fuel's
// vapor pressure. An `outlook` only knows her own canisters, so it's no use if she may buy more.
pub type Yardstick = pressure(List<F64>) | outlook(Outlook)

// Returns each fuel's vapor pressure at the hike's coldest meal.
pub fn coldest_pressures(trip: Trip) -> List<F64> {
  coldest = trip.legs.flat_map(leg => leg.meals).min_by(meal => meal.lit_at_c())
    else return List.filled(trip.gear.fuels.size, 1.0)
  trip.gear.fuels.map(fuel => {
    fuel.vapor_kpa(coldest.lit_at_c()) else panic("the data covers each meal's temperature")
  })
}

// Returns the best finished draft that it finds, given any bookings for her own canisters.
pub fn beam_search(trip: Trip, bookings: [Booking], aim: Aim, width: Int) -> Draft {
  yardstick = Yardstick.pressure(coldest_pressures(trip))
  var drafts: List<Draft> = [Draft(trip, bookings)]
  for leg in 0..trip.legs.size {
    stage = Stage(trip, leg, aim, yardstick, width)
    for edit draft in drafts {
      draft.retire_where(held => stage.is_spent(held))
      draft.carry_saved(trip, leg)
      draft.cold_floor = 0
    }

    for meal in 0..trip.legs[leg].meals.size { drafts = stage.serve(drafts, meal) }
    drafts = stage.cover_reserve(drafts)
  }

  drafts[0]
}

// What the search needs to know on one leg.
pub type Stage {
  pub readonly trip: read Trip,
  pub readonly leg: Size,
  offers: List<Held>,
  can_buy_reserve: Bool,  // She has passed a shop, so `cover_reserve` can make it up in hindsight.
  pub readonly goals: LightingGoals,
  yardstick: read Yardstick,
  width: Int,
}

pub fn Stage.new(trip: Trip, leg: Size, aim: Aim, yardstick: Yardstick, width: Int) -> Stage {
  on_sale = offers(trip, leg)
  goals = match aim {
    :any_reserve => LightingGoals {}
    :reserve_that_lights => lighting_goals(trip, leg)
  }

  Stage {
    trip,
    leg,
    can_buy_reserve: not on_sale.is_empty(),
    offers: on_sale,
    goals,
    yardstick,
    width,
  }
}

// Returns a stage on which no draft buys a canister. It keeps `can_buy_reserve`, since such a
// search only decides how to book her own gas, and the one that follows it does buy the reserve.
pub fn Stage.without_offers(take self) -> Stage { Stage { ..self, offers: [] } }

// Returns none if the canister can't cook the meal.
pub fn gas_after(gear: Gear, canister: Canister, meal: Meal) -> Gas? {
  burn = simulate_burn(gear, canister, meal)
  if burn.ending is :ready { burn.last().state.gas } else { none }
}

// A canister is of no more use if it's empty, or if a new one like it would be less to carry.
fn Stage.is_spent(self, held: Held) -> Bool {
  if not held.booking.is_free_on(@leg) { return false }
  held.canister.gas.total() == 0 or @offers.any(offer => {
    offer.canister.kind == held.canister.kind
      and offer.cost_to_carry(@trip, @leg) < held.cost_to_carry(@trip, @leg)
  })
}

// What each canister would have left after one meal.
pub data Trials {
  entered: Map<Canister, Gas>,          // This has those that can cook it.
  cold: Map<Canister, Gas> = Map(),     // This has those that can in the cold spell, by its gas.
  at_risk: Map<Canister, Gas> = Map(),  // This has those that might be at risk, by the same gas.
}

pub fn Trials.cooks_in_cold(self, held: Held) -> Bool { @cold.has(held.canister_in(:cold)) }

// Branches each draft on every canister, held or new, that can cook the meal. It takes no risk that
// a new canister would avoid.
pub fn Stage.serve(self, drafts: [Draft], meal: Size) -> List<Draft> {
  meals = @trip.legs[@leg].meals
  trials = @try_each_canister(drafts, meals[meal])
  can_buy_safety = @offers.any(offer => trials.cooks_in_cold(offer))
  id = MealId { leg: @leg, meal }
  var branches = List<Draft>()
  for draft in drafts {
    is_booked = draft.has_booking(id)
    var ways = @ways_to_cook(draft, id, trials, held => {
      if is_booked { return held.booking.is_next(id) }
      held.booking.is_free_on(@leg) and (not can_buy_safety or trials.cooks_in_cold(held))
    })

    // No meal is skipped to keep a booking.
    if ways.is_empty() { ways = @ways_to_cook(draft, id, trials, _ => true) }
    if ways.is_empty() { branches.push(draft.with_meal_missed()) }
    branches.append(ways)
  }

  @most_promising(branches, meals[meal + 1..])
}

// Returns a branch of the draft for each allowed canister that can cook the meal.
pub fn Stage.ways_to_cook(
  self,
  draft: Draft,
  id: MealId,
  trials: Trials,
  is_allowed: fn(Held) -> Bool,
) -> List<Draft> {
  var branches = List<Draft>()
  @for_each_choice(
    draft,
    held => is_allowed(held)
      and trials.entered.get(held.canister) is some(left)
      and @leaves_reserve(draft, :entered, held.canister.gas.total() - left.total()),
    (take branch, index) => {
      @cook(edit branch, index, id, trials)
      branches.push(branch)
    },
  )

  branches
}

// The trials have to show that the canister at `index` can cook the meal.
pub fn Stage.cook(self, edit draft: Draft, index: Size, id: MealId, trials: Trials) {
  if @trip.has_margin { @follow_in_cold(edit draft, index, trials) }
  left = trials.entered.get(draft.held[index].canister) else panic("it was chosen for that")
  draft.cook(index, id, left)
}

fn Stage.follow_in_cold(self, edit draft: Draft, index: Size, trials: Trials) {
  cold = draft.held[index].canister_in(:cold)
  if trials.cold.get(cold) is some(left)
      and @leaves_reserve(draft, :cold, cold.gas.total() - left.total()) {
    draft.cook_in_cold(@trip, index, left, is_safe: true)
  } else {
    left = trials.at_risk.get(cold) else panic("it was tried for that")
    draft.cook_in_cold(@trip, index, left, is_safe: false)
  }
}

// Tries the meal on each canister that's held or on offer. Most drafts have most of their canisters
// in common, so this simulates far fewer burns than there are branches.
pub fn Stage.try_each_canister(self, drafts: [Draft], meal: Meal) -> Trials {
  gear = @trip.gear
  entered =
    burn_each(@canisters_where(drafts, :entered, _ => true), one => gas_after(gear, one, meal))
  if not @trip.has_margin { return Trials { entered } }

  cooking = @canisters_where(drafts, :cold, held => entered.has(held.canister))
  cold = burn_each(cooking, one => gas_after(gear, one, meal.in_cold_spell()))
  doubtful = cooking.filter(one => not (cold.has(one) and @can_buy_reserve))
  Trials { entered, cold, at_risk: burn_each(doubtful, one => simulate_burn(gear, one, meal).left) }
}

fn Stage.canisters_where(
  self,
  drafts: [Draft],
  weather: Weather,
  counts: fn(Held) -> Bool,
) -> List<Canister> {
  var canisters = Set.of(@offers.filter(counts).map(offer => offer.canister))
  for draft in drafts {
    for held in draft.held {
      if counts(held.value) { canisters.add(held.canister_in(weather)) }
    }
  }

  canisters.keys()
}

fn burn_each(
  canisters: [Canister],
  gas_left: pure fn(Canister) -> Gas? uses nothing,
) -> Map<Canister, Gas> {
  results = parallel.map(canisters, canister => gas_left(canister).map(left => (canister, left)))
  Map.of_pairs(results.filter_map(pair => pair))
}

// Says whether she can burn this much, and still end the leg with the reserve.
fn Stage.leaves_reserve(self, draft: Draft, weather: Weather, micrograms: Int) -> Bool {
  @can_buy_reserve or draft.gas_where(weather, _ => true) - micrograms >= @trip.pack.reserve
}

// For each suitable canister that's held or on offer, passes `add` a copy of the draft that carries
// it on this leg, and its index there.
fn Stage.for_each_choice(
  self,
  draft: Draft,
  is_suitable: fn(Held) -> Bool,
  add: fn(take Draft, Size),
) {
  for index, held in draft.held {
    if not is_suitable(held.value) { continue }
    var branch = draft
    branch.carry(@trip, @leg, index)
    add(branch, index)
  }

  for offer in @offers {
    if not is_suitable(offer) { continue }
    var branch = draft
    index = branch.buy(offer)
    branch.carry(@trip, @leg, index)
    add(branch, index)
  }
}

fn Stage.lights_for(self, held: Held, goal: Demand) -> Bool {
  @trip.gear.lights_for(held.canister_in(goal.weather), goal.meal)
}

// Says whether the goal would be met, if the draft carried all that it holds.
pub fn Stage.holds_reserve_for(self, draft: Draft, goal: Demand) -> Bool {
  draft.gas_where(goal.weather, held => @lights_for(held, goal)) >= @trip.pack.reserve
}

// Charges the draft for the goals that it no longer has the gas to meet.
pub fn Stage.count_lost_goals(self, edit draft: Draft) {
  for goal in @goals.from_pack {
    if @holds_reserve_for(draft, goal) { continue }
    match goal.weather {
      :entered => draft.losses.unlit += 1
      :cold => draft.losses.cold_unlit += 1
    }
  }
}

// Returns how much more gas that lights the draft has to carry, to meet the goal.
fn Stage.lacks_for(self, draft: Draft, goal: Demand) -> Int {
  carried =
    draft.gas_where(goal.weather, held => held.is_carried_on(@leg) and @lights_for(held, goal))
  max(@trip.pack.reserve - carried, 0)
}

// Returns a goal that isn't met, but would be with more canisters.
fn Stage.open_goal(self, draft: Draft) -> read Demand? {
  @goals.from_shop.first_where(goal => @lacks_for(draft, goal) > 0)
    else @goals.from_pack.first_where(
      goal => @lacks_for(draft, goal) > 0 and @holds_reserve_for(draft, goal)
    )
}

// Adds canisters to each draft until it ends the leg with the reserve, and that lights for as many
// of the goals as it can, or until there are none to add.
fn Stage.cover_reserve(self, take drafts: List<Draft>) -> List<Draft> {
  for edit draft in drafts { @count_lost_goals(edit draft) }

  var finished = List<Draft>()
  while not drafts.is_empty() {
    var branches = List<Draft>()
    for draft in drafts {
      count_before = branches.size
      goal = @open_goal(draft)
      is_short = draft.gas_carried_on(@leg) < @trip.pack.reserve
        or draft.gas_carried_on(@leg, :cold) < draft.cold_floor
      if goal is not none or is_short {
        @for_each_choice(
          draft,
          held => not held.is_carried_on(@leg)
            and (goal.map(open => @lights_for(held, open)) else true),
          (take branch, _) => branches.push(branch),
        )
      }

      if branches.size == count_before { finished.push(draft) }
    }

    drafts = @most_promising(branches, [])
  }

  @most_promising(finished, [])
}

// Scores how well the canisters that are carried would do in the cold, so that the search prefers
// to spend the weakest gas first. `worths` remembers the outlook's scores, from meal `next` on.
fn Stage.strength(self, draft: Draft, next: MealId, edit worths: Map<(Size, Int), F64>) -> F64 {
  var strength = 0.0
  for index, held in draft.held {
    if not held.is_carried_on(@leg) { continue }
    gas = held.canister.gas
    match @yardstick {
      :pressure(kpa) => for i, mass in gas.by_fuel { strength += to_grams(mass) * kpa[i] }
      :outlook(outlook) => {
        left = gas.total()
        strength += worths.get_or_insert_by((index, left), () => outlook.worth(index, left, next))
      }
    }
  }

  strength
}

// Returns a low estimate of the grams of gas that these meals and the reserve call for.
fn Stage.gas_needed_g(self, meals: [Meal]) -> F64 {
  gear = @trip.gear
  best_kj_g = gear.fuels.max_by(fuel => fuel.heating_value_kj_g)?.heating_value_kj_g
    else panic("a trip has a fuel")
  pot_j_g = best_kj_g * 1000.0 * gear.stove.efficiency_percent / 100.0
  meals.sum(meal => meal.in_cold_spell().heat_needed_j()) / pot_j_g + to_grams(@trip.pack.reserve)
}

// Returns the fewest gram-days that one more gram of gas could cost, or 0 if none is on offer.
fn Stage.cost_per_gram(self) -> F64 {
  @offers
      .map(offer => F64(offer.cost_to_carry(@trip, @leg)) / to_grams(offer.canister.gas.total()))
      .min_by(cost => cost)
    else 0.0
}

type Ranked { draft: Draft, gram_days: F64, strength: F64 }

// Keeps at most `width` drafts, with the best one first.
pub fn Stage.most_promising(self, take drafts: List<Draft>, meals_to_come: [Meal]) -> List<Draft> {
  needed_g = @gas_needed_g(meals_to_come)
  cost_per_gram = @cost_per_gram()
  coldest_goal = (@goals.from_shop + @goals.from_pack).min_by(goal => goal.meal.lit_at_c())
  next = MealId { leg: @leg, meal: @trip.legs[@leg].meals.size - meals_to_come.size }
  var ranking = List<Ranked>(), worths = Map<(Size, Int), F64>()
  for draft in take drafts {
    lacking = coldest_goal.map(goal => @lacks_for(draft, goal)) else 0
    short_g = max(needed_g - to_grams(draft.gas_carried_on(@leg, :cold)), to_grams(lacking))
    gram_days = F64(draft.gram_days) + short_g * cost_per_gram
    strength = @strength(draft, next, edit worths)
    ranking.push(Ranked { draft, gram_days, strength })
  }

  ranking.sort_by(row => (row.draft.losses, row.gram_days, row.draft.purchases, -row.strength))

  var varied = List<Draft>(), similar = List<Draft>()
  var strengths_by_load = Map<List<(Size, Int)>, List<F64>>()
  for ranked in take ranking {
    edit strengths = strengths_by_load.get_or_insert(ranked.draft.load_on(@leg), [])
    if strengths.size < drafts_per_load and not strengths.has(ranked.strength) {
      strengths.push(ranked.strength)
      varied.push(ranked.draft)
    } else {
      similar.push(ranked.draft)
    }
  }

  varied.append(similar)
  varied.truncate(@width)
  varied
}
