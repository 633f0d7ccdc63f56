// Plans each stack just once, however many orders need it.
import cores
import ./goods { Carton, Pallet }
import ./planner { Misfit, Plan, Wishes }

pub data Request { carton: Carton, pallet: Pallet, wishes: Wishes }

type Answer = planned(Frozen<Plan>) | misfit(Misfit)

pub type Plans { answers: Map<Request, Answer> }

pub fn Plans.new() -> Plans { Plans { answers: Map() } }

pub fn Plans.prepare(edit self, requests: [Request]) {
  missing = Set.of(requests).keys().filter(request => not @answers.has(request))
  for at, answer in cores.map(missing, request => answer_to(request)) {
    @answers[missing[at]] = answer
  }
}

fn answer_to(request: Request) -> Answer {
  plan = planner.plan(request.carton, request.pallet, request.wishes) catch misfit {
    return :misfit(misfit)
  }

  :planned(Frozen.of(plan))
}

// The request has to have been prepared.
pub fn Plans.get(self, request: Request) -> Frozen<Plan> {
  match @answers.get(request) else panic("the request wasn't prepared") {
    :planned(plan) => plan
    :misfit(misfit) => fail misfit
  }
}
