// Reads the list of orders, and gathers its rows into orders.
import csv
import unicode
import ./goods { Carton, Pallet }
import ./lists { Form, Mistake, Named, OptionalColumn }
import ./planner { Count }
import ./proportions

// It has each carton once, however many rows asked for it.
pub data Order { customer: Named<Pallet>, cartons: List<OrderedCarton> }

// All of an order's rows for one carton, added together.
pub data OrderedCarton {
  carton: Named<Carton>,
  quantity: Count,
  per_pallet: Count? = none,
  first_line: Int,  // where the first of those rows is in the file
}

type QuantityCell = Int where 1 <= it <= 100_000, "must be from 1 to 100000"

data OrderRow { customer: Text, carton: Text, quantity: QuantityCell, per_pallet: QuantityCell? }

OrderRow is csv.Csv

const form = Form {
  name_column: "order",
  may_repeat_names: true,
  optional_columns: [
    OptionalColumn { name: "per_pallet", lookalikes: ["perpallet", "cartonsperpallet"] },
  ],
}

// The orders, and the cartons within each, go by their first rows.
pub fn read_orders(
  text: Str,
  cartons: [Named<Carton>],
  customers: [Named<Pallet>],
) -> List<Named<Order>> {
  // Orders come only from here, so none is planned with a carton that's far too small.
  proved require proportions.are_in_proportion(cartons, customers)

  (carton_index, customer_index) = (Index(cartons), Index(customers))
  var orders = Map<Text, Named<Order>>()
  lists.each_row<OrderRow>(text, form, row => {
    customer = customers[customer_index.find("customer", row.item.customer, row.line)]
    carton = cartons[carton_index.find("carton", row.item.carton, row.line)]
    edit order = orders.get_or_insert(row.name, row.holding(Order { customer, cartons: [] }))
    if order.item.customer != customer {
      fail Mistake {
        line: row.line,
        message: "order {row.name} is for {order.item.customer.name} on line {order.line}, "
          + "so it can't be for {customer.name} too",
      }
    }

    order.item.add(OrderedCarton {
      carton,
      quantity: row.item.quantity,
      per_pallet: row.item.per_pallet,
      first_line: row.line,
    })
  })

  orders.values()
}

fn Order.add(edit self, take more: OrderedCarton) {
  if edit @cartons.first_where(ordered => ordered.carton == more.carton) is some(earlier) {
    if more.per_pallet != earlier.per_pallet {
      expected = if earlier.per_pallet is some(count) { "{count}" } else { "blank" }
      fail Mistake {
        line: more.first_line,
        message: "per_pallet: must be {expected}, as on this order's first row of {more.carton.name}",
      }
    }

    earlier.quantity += more.quantity
  } else {
    @cartons.push(more)
  }
}

// Where each name is in a list. Two long names can match but for how they're typed, if that gives
// them different folders, so an exact spelling comes first.
type Index { by_spelling: Map<Text, Int>, by_key: Map<Text, Int> }

fn Index.new<T>(list: [Named<T>]) -> Index {
  var index = Index { by_spelling: Map(), by_key: Map() }
  for at, named in list {
    index.by_spelling[named.name] = at
    index.by_key[unicode.name_key(named.name)] = at
  }

  index
}

fn Index.find(self, column: Str, cell: Str, line: Int) -> Int {
  name = lists.name_in(column, cell, line)
  @by_spelling.get(name)
    else @by_key.get(unicode.name_key(name))
    else fail Mistake { line, message: "there's no {column} called {name}" }
}
