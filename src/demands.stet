// Decides how many cartons go on each pallet of an order, and which stack each pallet gets.
import ./goods { Pallet }
import ./lists { Mistake }
import ./order_list { OrderedCarton }
import ./plan_cache { PlanCache, Request, misfit_of }
import ./planner { Count, Wishes }
import ./splitting { Batch }

// One carton of one order, with its customer's pallet and the run's options.
pub data Demand { ordered: OrderedCarton, pallet: Pallet, wishes: Wishes }

// A batch of pallets, and the stack that goes on each.
pub data Portion { batch: Batch, request: Request }

// What the pallet takes when no number is asked for.
fn Demand.full_stack(self) -> Request { @stack_for(Wishes { ..@wishes, max_cartons: none }) }

// It gives up no cartons for crossed seams.
fn Demand.stack_of_up_to(self, cartons: Count) -> Request {
  @stack_for(Wishes { interlock_cost: 0, max_cartons: cartons })
}

fn Demand.stack_for(self, wishes: Wishes) -> Request {
  Request { carton: @ordered.carton.item, pallet: @pallet, wishes }
}

// The number that a full pallet has to hold, if there's a `per_pallet`.
fn Demand.needed_on_each(self) -> Count? {
  cartons = min(try @ordered.per_pallet, @ordered.quantity)
  min(cartons, @wishes.max_cartons else cartons)
}

pub spec fn may_be_refused(ordered: OrderedCarton, pallet: Pallet) -> Bool {
  ordered.per_pallet is not none and misfit_of(ordered.carton.item, pallet) is none
}

// Refuses the earliest `per_pallet` in the list that doesn't fit.
pub fn check_per_pallets(all: [Demand], edit cache: PlanCache) {
  claim if fails {
    any demand in all { may_be_refused(demand.ordered, demand.pallet) }
  }

  cache.prepare(all.filter_map(demand => demand.stack_of_up_to(try demand.needed_on_each())))
  for demand in all.sorted_by(demand => demand.ordered.first_line) {
    demand.check_per_pallet(cache)
  }
}

// A carton that can't go on at all isn't a mistake, since it's left off.
fn Demand.check_per_pallet(self, cache: PlanCache) {
  claim if fails { may_be_refused(@ordered, @pallet) }

  needed = @needed_on_each() else return
  :planned(plan) = cache.get(@stack_of_up_to(needed)) else return
  found = plan.stack.count()
  if found < needed {
    fail Mistake {
      line: @ordered.first_line,
      message: "per_pallet: room was found for only {found} of {@ordered.carton.name} on a pallet, "
        + "limited by {plan.limit.title}",
    }
  }
}

// Plans the stacks of all their portions ahead, which only saves time. The full stacks come first,
// since they decide the portions.
pub fn prepare_portions(all: [Demand], edit cache: PlanCache) {
  cache.prepare(all.map(demand => demand.full_stack()))
  portions = all.flat_map(demand => demand.portions(cache) catch _ { [] })
  cache.prepare(portions.map(portion => portion.request))
}

// Fails with the reason if not even one carton can go on.
pub fn Demand.portions(self, cache: PlanCache) -> List<Portion> {
  claim if misfit_of(@ordered.carton.item, @pallet) is some(misfit) {
    fails misfit
  } else {
    succeeds
  }

  claim if succeeds {
    result.sum(portion => portion.batch.pallets * portion.batch.cartons) == @ordered.quantity
      and every portion in result {
        portion.request.carton == @ordered.carton.item
          and portion.request.pallet == @pallet
          and portion.batch.cartons <= (@wishes.max_cartons else @ordered.quantity)
      }
  }

  claim if succeeds and @ordered.per_pallet is some(per_pallet) {
    booked = min(per_pallet, @wishes.max_cartons else per_pallet)
    result.size <= 2
      and (if result.size == 2 { result[1].batch.cartons < booked })
      and every at, portion in result {
        is_last_pallet = at == result.size - 1 and portion.batch.pallets == 1
        portion.batch.cartons == booked or (is_last_pallet and portion.batch.cartons < booked)
      }
  }

  full = match cache.get(@full_stack()) {
    :planned(plan) => plan
    :misfit(misfit) => fail misfit
  }

  takes = full.stack.count()
  batches = if @needed_on_each() is some(needed) {
    splitting.split_exactly(@ordered.quantity, needed)
  } else {
    splitting.split(@ordered.quantity, takes, full.fullest_count, @wishes.max_cartons)
  }

  batches.map(batch => {
    request = if batch.cartons == takes { @full_stack() } else { @stack_of_up_to(batch.cartons) }
    Portion { batch, request }
  })
}
