// Lists every plan that a basket allows, for the notebook to try.
import ./keepsakes { Keepsake }
import ./plan { Placing, Plan }
import ./routine { Hour }

pub spec fn is_from(plan: Plan, basket: [Keepsake]) -> Bool {
  every placing in plan.placings { basket.has(placing.keepsake) }
}

// `start` is what `whole` leaves in the first `hours` of the day.
spec fn is_start_of(start: Plan, whole: Plan, hours: Int) -> Bool {
  every placing: Placing {
    start.placings.has(placing) == (whole.placings.has(placing) and Int(placing.hour) < hours)
  }
}

// Returns every way to leave things from this basket, each once.
pub fn all_from(basket: [Keepsake]) -> List<Plan> {
  claim every plan in result { is_from(plan, basket) }
  claim every wanted: Plan {
    if is_from(wanted, basket) {
      any plan in result { plan.includes(wanted) }
    }
  }

  var plans: List<Plan> = [Plan.new()]
  for done, hour in Hour.all {
    invariant every wanted: Plan {
      if is_from(wanted, basket) {
        any plan in plans { is_start_of(plan, wanted, done) }
      }
    }

    plans = with_one_more_hour(plans, basket, hour)
  }

  plans
}

// Returns these plans, and each of them with each thing that could be added in that hour.
fn with_one_more_hour(plans: [Plan], basket: [Keepsake], hour: Hour) -> List<Plan> {
  claim every plan: Plan {
    result.has(plan)
      == (plans.has(plan) or any earlier in plans {
        any keepsake in basket { earlier.extended(hour, keepsake) == plan }
      })
  }

  claim every wanted: Plan {
    every earlier in plans {
      if is_from(wanted, basket) and is_start_of(earlier, wanted, Int(hour)) {
        any plan in result { is_start_of(plan, wanted, Int(hour) + 1) }
      }
    }
  } by {
    a_start_goes_on(earlier, wanted, hour)
  }

  plans + plans.flat_map(plan => basket.filter_map(keepsake => plan.extended(hour, keepsake)))
}

proof fn a_start_goes_on(start: Plan, whole: Plan, hour: Hour) {
  require is_start_of(start, whole, Int(hour))
  claim if whole.keepsake_at(hour) is some(keepsake) {
    start.extended(hour, keepsake) is some(longer) and is_start_of(longer, whole, Int(hour) + 1)
  } else {
    is_start_of(start, whole, Int(hour) + 1)
  }
}
