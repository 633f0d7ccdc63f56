// Puts each order's cartons on numbered pallets.
import ./demands { Demand, may_be_refused }
import ./goods { Carton, Pallet }
import ./lists { Named }
import ./order_list { Order, OrderedCarton }
import ./plan_cache { PlanCache, is_plan_for, misfit_of }
import ./planner { Count, Misfit, Plan, Wishes }

// The numbers of some pallets that follow one another.
pub data Numbers { first: Count, last: Count }

pub fn Numbers.count(self) -> Int { @last - @first + 1 }

// As in "1-2", or "3".
pub fn Numbers.text(self) -> Text {
  if @first == @last { "{@first}" } else { "{@first}-{@last}" }
}

// Identical pallets, which share a printed row and a folder.
pub data Lot { numbers: Numbers, plan: Frozen<Plan> }

// What became of one carton of an order. It has no lots just when it has a misfit.
pub data Item { carton: Named<Carton>, quantity: Count, lots: List<Lot>, misfit: Misfit? }

pub data Shipment { order: Text, folder: Text, customer: Named<Pallet>, items: List<Item> }

// Where a lot's sheets go, inside the output folder.
pub fn Shipment.folder_of(self, lot: Lot) -> Text { "{@folder}/{lot.numbers.text()}" }

// As in "Order A-17, pallets 1-2 of 5".
pub fn Shipment.order_line(self, lot: Lot) -> Text {
  noun = if lot.numbers.count() == 1 { "pallet" } else { "pallets" }
  "Order {@order}, {noun} {lot.numbers.text()} of {@pallet_count()}"
}

pub fn Item.pallet_count(self) -> Int { @lots.sum(lot => lot.numbers.count()) }

// The cartons that are on pallets.
pub fn Item.carton_count(self) -> Int {
  @lots.sum(lot => lot.numbers.count() * lot.plan.stack.count())
}

pub fn Shipment.pallet_count(self) -> Int { @items.sum(item => item.pallet_count()) }
pub fn Shipment.carton_count(self) -> Int { @items.sum(item => item.carton_count()) }

pub fn count_left_off(all: [Shipment]) -> Int {
  all.sum(shipment => shipment.items.sum(item => if item.misfit is none {
    0
  } else {
    item.quantity
  }))
}

spec fn pallets_in(lots: [Lot]) -> Int { lots.sum(lot => lot.numbers.last - lot.numbers.first + 1) }
spec fn cartons_on(lot: Lot) -> Int { lot.plan.stack.layers.sum(layer => layer.size) }

spec fn cartons_in(lots: [Lot]) -> Int {
  lots.sum(lot => (lot.numbers.last - lot.numbers.first + 1) * cartons_on(lot))
}

// The whole quantity is on pallets that were planned for this carton and customer. Or else not even
// one carton can go on, and it's left off for the true reason.
spec fn Item.fills(self, ordered: OrderedCarton, pallet: Pallet, wishes: Wishes) -> Bool {
  @carton == ordered.carton
    and @quantity == ordered.quantity
    and @misfit == misfit_of(ordered.carton.item, pallet)
    and (if @misfit is none { cartons_in(@lots) == ordered.quantity } else { @lots.size == 0 })
    and every lot in @lots {
      is_plan_for(lot.plan.value, ordered.carton.item, pallet)
        and 1 <= cartons_on(lot) <= (wishes.max_cartons else ordered.quantity)
    }
    and (if ordered.per_pallet is some(per_pallet) {
      are_booked_in(@lots, min(per_pallet, wishes.max_cartons else per_pallet))
    } else {
      true
    })
}

// Every pallet holds exactly `booked`, but for a last one that may hold fewer.
spec fn are_booked_in(lots: [Lot], booked: Int) -> Bool {
  lots.size <= 2
    and (if lots.size == 2 { cartons_on(lots[1]) < booked } else { true })
    and every at, lot in lots {
      is_last_pallet = at == lots.size - 1 and lot.numbers.first == lot.numbers.last
      cartons_on(lot) == booked or (is_last_pallet and cartons_on(lot) < booked)
    }
}

// The numbers go on from `after`, with no gap or repeat.
spec fn are_numbered(lots: [Lot], after: Int) -> Bool {
  every at, lot in lots {
    lot.numbers.first == after + pallets_in(lots[..at]) + 1
      and lot.numbers.first <= lot.numbers.last
  }
}

// It has an item for each carton of the order and no other, on pallets that are numbered from 1.
spec fn Shipment.fills(self, order: Named<Order>, wishes: Wishes) -> Bool {
  @order == order.name
    and @customer == order.item.customer
    and @items.size == order.item.cartons.size
    and every at, item in @items {
      item.fills(order.item.cartons[at], @customer.item, wishes)
        and are_numbered(item.lots, @items[..at].sum(earlier => pallets_in(earlier.lots)))
    }
}

spec fn is_ordered(ordered: OrderedCarton, pallet: Pallet, orders: [Named<Order>]) -> Bool {
  any order in orders {
    order.item.customer.item == pallet and order.item.cartons.has(ordered)
  }
}

pub fn plan_all(orders: [Named<Order>], wishes: Wishes) -> List<Shipment> {
  claim if succeeds {
    result.size == orders.size and every at, order in orders { result[at].fills(order, wishes) }
  }

  // Only a row with a `per_pallet` can be refused, and not if its carton would be left off.
  claim if fails {
    any order in orders {
      any ordered in order.item.cartons { may_be_refused(ordered, order.item.customer.item) }
    }
  }

  all = demands_in(orders, wishes)
  var cache = PlanCache()
  demands.check_per_pallets(all, edit cache)
  demands.prepare_portions(all, edit cache)
  orders.map(order => ship(order, wishes, cache))
}

fn demands_in(orders: [Named<Order>], wishes: Wishes) -> List<Demand> {
  claim every demand in result { is_ordered(demand.ordered, demand.pallet, orders) }

  orders.flat_map(order => {
    order.item.cartons.map(ordered => Demand { ordered, pallet: order.item.customer.item, wishes })
  })
}

fn ship(order: Named<Order>, wishes: Wishes, cache: PlanCache) -> Shipment {
  claim result.fills(order, wishes)

  customer = order.item.customer
  var items = List<Item>(), used = 0
  for done, ordered in order.item.cartons {
    invariant items.size == done and used == items.sum(item => pallets_in(item.lots))
    invariant every at, item in items { item.fills(order.item.cartons[at], customer.item, wishes) }
    invariant every at, item in items {
      are_numbered(item.lots, items[..at].sum(earlier => pallets_in(earlier.lots)))
    }

    item = palletize(Demand { ordered, pallet: customer.item, wishes }, cache, after: used)
    used += item.pallet_count()
    items.push(item)
  }

  Shipment { order: order.name, folder: "orders/{order.folder}", customer, items }
}

// Puts one carton of an order on pallets, whose numbers go on from `after`.
fn palletize(demand: Demand, cache: PlanCache, after: Int) -> Item {
  claim result.fills(demand.ordered, demand.pallet, demand.wishes)
  claim are_numbered(result.lots, after)

  ordered = demand.ordered
  portions = demand.portions(cache) catch misfit {
    return Item { carton: ordered.carton, quantity: ordered.quantity, lots: [], misfit }
  }

  var lots = List<Lot>(), used = after
  for done, portion in portions {
    invariant cartons_in(lots)
      == portions[..done].sum(part => part.batch.pallets * part.batch.cartons)
    invariant lots.size == done and every at, lot in lots {
      cartons_on(lot) == portions[at].batch.cartons
        and lot.numbers.count() == portions[at].batch.pallets
    }

    // `used` is the last number so far, so the next lot leaves no gap.
    invariant used == after + pallets_in(lots) and are_numbered(lots, after)

    :planned(plan) =
      cache.get(portion.request) else panic("the full stack fits, so a short one does")
    if plan.stack.count() != portion.batch.cartons {
      panic("a stack holds exactly the number that's asked for, if room was found for as many")
    }

    lot = Lot { numbers: Numbers { first: used + 1, last: used + portion.batch.pallets }, plan }
    prove cartons_on(lot) == portion.batch.cartons
    lots.push(lot)
    used += portion.batch.pallets
  }

  Item { carton: ordered.carton, quantity: ordered.quantity, lots, misfit: none }
}
