// What a run without orders plans: a stack of every carton for every customer.
import ./goods { Carton, Pallet }
import ./lists { Named }
import ./plan_cache { Outcome, PlanCache, Request }
import ./planner { Wishes }
import ./proportions

pub data Entry { customer: Named<Pallet>, carton: Named<Carton>, outcome: Outcome }

// Where its sheets go, inside the output folder.
pub fn Entry.folder(self) -> Text { "sheets/{@customer.folder}/{@carton.folder}" }

pub fn plan_all(
  customers: [Named<Pallet>],
  cartons: [Named<Carton>],
  wishes: Wishes,
) -> List<Entry> {
  // One carton that's far too small would hold up all the others.
  proved require proportions.are_in_proportion(cartons, customers)

  pairs = customers.flat_map(customer => cartons.map(carton => (customer, carton)))
  requests = pairs.map(((customer, carton)) => {
    Request { carton: carton.item, pallet: customer.item, wishes }
  })

  var cache = PlanCache()
  cache.prepare(requests)
  var entries = List<Entry>()
  for at, (customer, carton) in pairs {
    entries.push(Entry { customer, carton, outcome: cache.get(requests[at]) })
  }

  entries
}
