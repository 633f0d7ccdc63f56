import ./samples { box, euro, named }

// It takes 30 of `box` with crossed seams, and 32 without.
const strict = Pallet { ..euro, min_support: 80 }

const mast = Carton { ..box, height: 3000 }

fn order_of(lines: [(Carton, Count)], pallet: Pallet = strict) -> Named<Order> {
  named("A", Order {
    customer: named("Ann", pallet),
    lines: lines.map(((carton, quantity)) => OrderLine { carton: named("Box", carton), quantity }),
  })
}

// As in "1-2: 30, 3: 5".
fn described(shipment: Shipment) -> Text {
  shipment.items
    .flat_map(item => item.lots)
    .map(lot => "{lot.numbers.text()}: {lot.plan.stack.count()}")
    .join(", ")
}

test "pallets are numbered from 1 in each order, and go on past a carton that's left off" {
  square = Carton { ..box, width: 400 }
  all = plan_all([order_of([(box, 65), (mast, 7), (square, 48)]), order_of([(box, 92)])], Wishes {})
  expect all.map(shipment => described(shipment)) == ["1-2: 30, 3: 5, 4-5: 24", "1-2: 30, 3: 32"]
  expect all[0].items.map(item => item.misfit) == [none, :too_tall, none]
  expect all[0].pallet_count() == 5 and all[0].carton_count() == 113 and count_left_off(all) == 7
}

test "the same carton gets each customer's own stack" {
  all = plan_all(
    [order_of([(box, 40)]), order_of([(box, 40)], Pallet { ..euro, width: 1000 })],
    Wishes {},
  )
  expect all.map(shipment => described(shipment)) == ["1: 30, 2: 10", "1: 40"]
}

test "a pallet of what it takes gets the full stack, and any other gives up nothing for seams" {
  wishes = Wishes { interlock_cost: each(0, 20), max_cartons: each(none, 12, 30, 31) }
  full = planner.plan(box, strict, Wishes { interlock_cost: wishes.interlock_cost })
  for lot in plan_all([order_of([(box, each(30, 61, 70))])], wishes)[0].items[0].lots {
    count = lot.plan.stack.count()
    exact = planner.plan(box, strict, Wishes { interlock_cost: 0, max_cartons: count })
    wanted = if count == full.stack.count() { full } else { exact }
    expect lot.plan.stack.layers == wanted.stack.layers and lot.plan.limit == wanted.limit
  }
}

type Side = Int where 250 <= it <= 900
type Quantity = Int where 1 <= it <= 100
type Rating = Int where 0 <= it <= 40_000

test "any carton's whole quantity is shipped or left off" (
  length: Side,
  width: Side,
  max_load: Rating,
  quantity: Quantity,
  wishes: Wishes,
) {
  all = plan_all([order_of([(Carton { ..box, length, width, max_load }, quantity)])], wishes)
  expect all[0].carton_count() + count_left_off(all) == quantity
  expect (count_left_off(all) > 0) == (min(length, width) > 800)
}
