import ./samples { box, euro }

fn described(outcome: Outcome) -> Text {
  match outcome {
    :planned(plan) => "{plan.stack.count()} cartons"
    :misfit(misfit) => misfit.reason
  }
}

test "each request gets its own outcome, whichever have been prepared" {
  full = Request { carton: box, pallet: euro, wishes: Wishes { interlock_cost: 0 } }
  short = Request { ..full, wishes: Wishes { max_cartons: 5 } }
  tall = Request { ..full, carton: Carton { ..box, height: 3000 } }
  var cache = PlanCache()
  cache.prepare([full, short, full, tall][..each(0..=4)])
  cache.prepare([tall, short][..each(0..=2)])
  expect [full, short, tall].map(request => described(cache.get(request)))
    == ["32 cartons", "5 cartons", "too tall"]
}
