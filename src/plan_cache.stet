// Runs the planner for many stacks, on all cores, and just once for each that's asked for. Both the
// catalog and the orders get their stacks from here.
import cores
import ./goods { Carton, Pallet }
import ./planner { Misfit, Plan, Wishes }
import ./stack { has_a_place }

// All that the planner needs to choose one stack.
pub data Request { carton: Carton, pallet: Pallet, wishes: Wishes }

pub type Outcome = planned(Frozen<Plan>) | misfit(Misfit)

pub type PlanCache { outcomes: Map<Request, Outcome> }
  claim every request, outcome in @outcomes { is_outcome_of(request, outcome) }

// The first reason that's true, if not even one carton can go on the pallet.
pub spec fn misfit_of(carton: Carton, pallet: Pallet) -> Misfit? {
  if pallet.deck_height + carton.height > pallet.max_height {
    :too_tall
  } else if pallet.max_cargo is some(limit) and carton.weight > limit {
    :too_heavy
  } else if not has_a_place(carton, pallet) {
    :too_large
  } else {
    none
  }
}

// A Stack keeps every rule for its own carton and pallet, so those have to be the right ones.
pub spec fn is_plan_for(plan: Plan, carton: Carton, pallet: Pallet) -> Bool {
  plan.stack.carton == carton and plan.stack.pallet == pallet
}

spec fn is_within_count(plan: Plan, wishes: Wishes) -> Bool {
  if wishes.max_cartons is some(most) {
    plan.stack.layers.sum(layer => layer.size) <= most
  } else {
    true
  }
}

pub spec fn is_outcome_of(request: Request, outcome: Outcome) -> Bool {
  match outcome {
    :planned(plan) => misfit_of(request.carton, request.pallet) is none
      and is_plan_for(plan.value, request.carton, request.pallet)
      and is_within_count(plan.value, request.wishes)
    :misfit(misfit) => misfit_of(request.carton, request.pallet) == misfit
  }
}

pub fn PlanCache.new() -> PlanCache { PlanCache { outcomes: Map() } }

// This only saves time. What `get` returns is the same, whatever has been prepared.
pub fn PlanCache.prepare(edit self, requests: [Request]) {
  missing = Set.of(requests).keys().filter(request => not @outcomes.has(request))
  for at, outcome in cores.map(missing, request => outcome_of(request)) {
    @outcomes[missing[at]] = outcome
  }
}

// A stack that wasn't prepared is planned here, on one core, and isn't kept.
pub fn PlanCache.get(self, request: Request) -> Outcome {
  claim is_outcome_of(request, result)

  @outcomes.get(request) else outcome_of(request)
}

fn outcome_of(request: Request) -> Outcome {
  claim is_outcome_of(request, result)

  plan = planner.plan(request.carton, request.pallet, request.wishes) catch misfit {
    return :misfit(misfit)
  }

  :planned(Frozen.of(plan))
}
