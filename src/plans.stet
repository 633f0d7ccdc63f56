// Plans each stack just once, however many orders need it.
import cores
import ./goods { Carton, Pallet }
import ./planner { Misfit, Plan, Wishes }
import ./stack { has_a_place }

pub data Request { carton: Carton, pallet: Pallet, wishes: Wishes }

type Answer = planned(Frozen<Plan>) | misfit(Misfit)

pub type Plans { answers: Map<Request, Answer> }
  claim every request, answer in @answers { is_answer_to(request, answer) }

// The first reason that's true, if not even one carton can go on the pallet.
pub spec fn misfit_of(carton: Carton, pallet: Pallet) -> Misfit? {
  if pallet.deck_height + carton.height > pallet.max_height {
    :too_tall
  } else if pallet.max_cargo is some(limit) and carton.weight > limit {
    :too_heavy
  } else if not has_a_place(carton, pallet) {
    :too_large
  } else {
    none
  }
}

// A Stack keeps every rule for its own carton and pallet, so those have to be the right ones.
pub spec fn is_plan_for(plan: Plan, carton: Carton, pallet: Pallet) -> Bool {
  plan.stack.carton == carton and plan.stack.pallet == pallet
}

spec fn is_within_count(plan: Plan, wishes: Wishes) -> Bool {
  if wishes.max_cartons is some(most) {
    plan.stack.layers.sum(layer => layer.size) <= most
  } else {
    true
  }
}

spec fn is_answer_to(request: Request, answer: Answer) -> Bool {
  match answer {
    :planned(plan) => misfit_of(request.carton, request.pallet) is none
      and is_plan_for(plan.value, request.carton, request.pallet)
      and is_within_count(plan.value, request.wishes)
    :misfit(misfit) => misfit_of(request.carton, request.pallet) == misfit
  }
}

pub fn Plans.new() -> Plans { Plans { answers: Map() } }

pub fn Plans.prepare(edit self, requests: [Request]) {
  missing = Set.of(requests).keys().filter(request => not @answers.has(request))
  for at, answer in cores.map(missing, request => answer_to(request)) {
    @answers[missing[at]] = answer
  }
}

fn answer_to(request: Request) -> Answer {
  claim is_answer_to(request, result)

  plan = planner.plan(request.carton, request.pallet, request.wishes) catch misfit {
    return :misfit(misfit)
  }

  :planned(Frozen.of(plan))
}

// The request has to have been prepared.
pub fn Plans.get(self, request: Request) -> Frozen<Plan> {
  claim if misfit_of(request.carton, request.pallet) is some(misfit) {
    fails misfit
  } else {
    succeeds
      and is_plan_for(result.value, request.carton, request.pallet)
      and is_within_count(result.value, request.wishes)
  }

  match @answers.get(request) else panic("the request wasn't prepared") {
    :planned(plan) => plan
    :misfit(misfit) => fail misfit
  }
}
