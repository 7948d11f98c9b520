// Judges her own canisters by what they can still do for the meals to come. Pressure is a poor
// guide to that, since a blend that starts strong can fade long before a milder one does.
import parallel
import ./burn { Gear, simulate_burn }
import ./canister { Canister }
import ./demand { Demand, MealId }
import ./gas { to_grams }
import ./meal { Meal }

// A canister is tried at this many levels, from where it is now down to nearly empty.
const levels = 64

// `stranded_g` has what's still in each canister once it's too weak for the meal.
type Reach { id: MealId, stranded_g: List<F64> }

pub type Outlook { reaches: List<Reach> }

// The demands are those that only her own gas can cook, in the order of the hike.
pub fn Outlook.new(gear: Gear, canisters: [Canister], demands: [Demand]) -> Outlook {
  first = demands.first() else return Outlook { reaches: [] }
  courses = canisters.map(canister => burned_down(gear, canister, first.meal))
  Outlook {
    reaches: parallel.map(demands, demand => Reach {
      id: demand.id,
      stranded_g: courses.map(course => stranded_g(gear, course, demand.meal)),
    }),
  }
}

// Returns the canister at each level, from the fullest down.
fn burned_down(gear: Gear, canister: Canister, meal: Meal) -> List<Canister> {
  step = gear.kinds[canister.kind].step_micrograms()
  var course = List<Canister>(), gas = canister.gas
  for level in reverse 1..=levels {
    gas = gas.boiled_down(gear.fuels, meal.lit_at_c(), canister.gas.total() * level / levels, step)
      else panic("the data covers each meal's temperature")
    course.push(Canister { ..canister, gas })
  }

  course
}

fn stranded_g(gear: Gear, course: [Canister], meal: Meal) -> F64 {
  able = course.partition_point(canister => simulate_burn(gear, canister, meal).ending is :ready)
  weakest = course[..able].last() else return to_grams(course[0].gas.total())
  to_grams(simulate_burn(gear, weakest, meal).left.total())
}

// Scores the canister at `index`, if it's down to this much gas. For each meal from `next` on, it
// counts the grams that could go to that meal, times their share of the canister. So the cheapest
// gas to burn is in the canister that would strand the greatest share.
pub fn Outlook.worth(self, index: Size, micrograms: Int, next: MealId) -> F64 {
  past = @reaches.partition_point(reach => (reach.id.leg, reach.id.meal) < (next.leg, next.meal))
  grams = to_grams(micrograms)
  @reaches[past..].sum(reach => {
    usable_g = grams - reach.stranded_g[index]
    if usable_g > 0.0 { usable_g * usable_g / grams } else { 0.0 }
  })
}
