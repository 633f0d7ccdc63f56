import ./lists { Mistake }
import ./samples { box, euro, named }

// It takes 30 of `box` with crossed seams, and 32 without.
const strict = Pallet { ..euro, min_support: 80 }

const mast = Carton { ..box, height: 3000 }

fn order_of(
  cartons: [(Carton, Count)],
  pallet: Pallet = strict,
  per_pallet: Count? = none,
) -> Named<Order> {
  named("A", Order {
    customer: named("Ann", pallet),
    cartons: cartons.map(((carton, quantity)) => OrderedCarton {
      carton: named("Box", carton),
      quantity,
      per_pallet,
      first_line: 2,
    }),
  })
}

// As in "1-2: 30, 3: 5".
fn described(shipment: Shipment) -> Text {
  shipment.items
    .flat_map(item => item.lots)
    .map(lot => "{lot.numbers.text()}: {lot.plan.stack.count()}")
    .join(", ")
}

test "pallets are numbered from 1 in each order, and go on past a carton that's left off" {
  square = Carton { ..box, width: 400 }
  all = plan_all([order_of([(box, 65), (mast, 7), (square, 48)]), order_of([(box, 92)])], Wishes {})
  expect all.map(shipment => described(shipment)) == ["1-2: 30, 3: 5, 4-5: 24", "1-2: 30, 3: 32"]
  expect all[0].items.map(item => item.misfit) == [none, :too_tall, none]
  expect all[0].pallet_count() == 5 and all[0].carton_count() == 113 and count_left_off(all) == 7
}

test "the same carton gets each customer's own stack" {
  all = plan_all(
    [order_of([(box, 40)]), order_of([(box, 40)], Pallet { ..euro, width: 1000 })],
    Wishes {},
  )
  expect all.map(shipment => described(shipment)) == ["1: 30, 2: 10", "1: 40"]
}

test "a pallet of what it takes gets the full stack, and any other gives up nothing for seams" {
  wishes = Wishes { interlock_cost: each(0, 20), max_cartons: each(none, 12, 30, 31) }
  full = planner.plan(box, strict, Wishes { interlock_cost: wishes.interlock_cost })
  for lot in plan_all([order_of([(box, each(30, 61, 70))])], wishes)[0].items[0].lots {
    count = lot.plan.stack.count()
    exact = planner.plan(box, strict, Wishes { interlock_cost: 0, max_cartons: count })
    wanted = if count == full.stack.count() { full } else { exact }
    expect lot.plan.stack.layers == wanted.stack.layers and lot.plan.limit == wanted.limit
  }
}

test "a carton that can't go on is left off, whatever its per_pallet" {
  all = plan_all([order_of([(mast, 7), (box, 7)], per_pallet: 5)], Wishes {})
  expect described(all[0]) == "1: 5, 2: 2" and count_left_off(all) == 7
}

test "a per_pallet above the most found is met, if asking for it finds a stack" {
  weak = Carton { length: 156, width: 110, height: 200, weight: 1000, max_load: 939 }
  pallet = Pallet { ..euro, width: 1000, overhang: 10, min_support: 60 }
  expect planner.plan(weak, pallet).fullest_count == 71

  rest = each(1, 71, 72, 79)
  all = plan_all([order_of([(weak, 160 + rest)], pallet, per_pallet: 80)], Wishes {})
  expect described(all[0]) == "1-2: 80, 3: {rest}"
}

test "a per_pallet of one more than fits is a mistake, unless --max-cartons is less" {
  orders = [order_of([(box, 70)], per_pallet: 33)]
  expect plan_all(orders, Wishes { max_cartons: each(none, 33) }) fails Mistake { line: 2, .. }
  expect described(plan_all(orders, Wishes { max_cartons: 31 })[0]) == "1-2: 31, 3: 8"
}

test "a row without a per_pallet gets the same stacks, whatever the others say" {
  wishes = Wishes { max_cartons: each(none, 31) }
  plain = order_of([(box, each(62, 70))])
  other = order_of([(box, 70)], per_pallet: each(10, 30, 31, 32))
  alone = plan_all([plain], wishes)[0].items[0].lots
  for lots in [
    plan_all([plain, other], wishes)[0].items[0].lots,
    plan_all([other, plain], wishes)[1].items[0].lots,
  ] {
    expect lots.map(lot => (lot.numbers, lot.plan.stack.layers, lot.plan.limit))
      == alone.map(lot => (lot.numbers, lot.plan.stack.layers, lot.plan.limit))
  }
}

type Side = Int where 250 <= it <= 900
type Quantity = Int where 1 <= it <= 100
type Rating = Int where 0 <= it <= 40_000

test "any carton's whole quantity is shipped or left off" (
  length: Side,
  width: Side,
  max_load: Rating,
  quantity: Quantity,
  wishes: Wishes,
) {
  all = plan_all([order_of([(Carton { ..box, length, width, max_load }, quantity)])], wishes)
  expect all[0].carton_count() + count_left_off(all) == quantity
  expect (count_left_off(all) > 0) == (min(length, width) > 800)
}

test "any carton goes in its per_pallet and then the remainder, or else too few fit" (
  length: Side,
  width: Side,
  max_load: Rating,
  quantity: Quantity,
  per_pallet: Quantity,
  wishes: Wishes,
) {
  carton = Carton { ..box, length, width, max_load }
  fits = planner.plan(carton, strict).fullest_count catch :too_large { return }
  orders = [order_of([(carton, quantity)], per_pallet: per_pallet)]
  size = min(per_pallet, wishes.max_cartons else per_pallet)
  if min(size, quantity) > fits {
    expect plan_all(orders, wishes) fails Mistake { line: 2, .. }
    return
  }

  var expected = List<Int>.filled(quantity / size, size)
  if quantity % size > 0 { expected.push(quantity % size) }

  lots = plan_all(orders, wishes)[0].items[0].lots
  expect lots.flat_map(lot => List<Int>.filled(lot.numbers.count(), lot.plan.stack.count()))
    == expected
}
