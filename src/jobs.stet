// Plans every carton for every customer.
import cores
import ./goods { Carton, Pallet }
import ./lists { Named }
import ./planner { Misfit, Plan, Wishes }

pub type Outcome = planned(Plan) | misfit(Misfit)

pub data Job { customer: Named<Pallet>, carton: Named<Carton>, outcome: Outcome }

pub fn title(carton: Named<Carton>, customer: Named<Pallet>) -> Text {
  "{carton.name} for {customer.name}"
}

// Where its sheets go, inside the output folder.
pub fn Job.folder(self) -> Text { "sheets/{@customer.folder}/{@carton.folder}" }

pub fn plan_all(customers: [Named<Pallet>], cartons: [Named<Carton>], wishes: Wishes) -> List<Job> {
  // One carton that's far too small would hold up all the others.
  proved require lists.are_in_proportion(cartons, customers)

  var pairs = List<(Named<Pallet>, Named<Carton>)>()
  for customer in customers {
    for carton in cartons { pairs.push((customer, carton)) }
  }

  cores.map(pairs, ((customer, carton)) => plan_one(customer, carton, wishes))
}

fn plan_one(customer: Named<Pallet>, carton: Named<Carton>, wishes: Wishes) -> Job {
  plan = planner.plan(carton.item, customer.item, wishes) catch misfit {
    return Job { customer, carton, outcome: :misfit(misfit) }
  }

  Job { customer, carton, outcome: :planned(plan) }
}
