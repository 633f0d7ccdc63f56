import ./goods_lists
import ./sample_lists { carton_header, customer_header, order_header, per_pallet_header }

fn orders_in(text: Str, names: [Text] = ["Box", "Café", "a/b"]) -> List<Named<Order>> {
  cartons = names.map(name => "{name},400,300,250,10,100\n").join("")
  customers = "Ann,1200,800,150,1150,0,75,\nBo Ltd,1200,800,150,1150,0,75,\n"
  read_orders(
    text,
    goods_lists.read_cartons(carton_header + cartons),
    goods_lists.read_customers(customer_header + customers),
  )
}

fn described_carton(ordered: OrderedCarton) -> Text {
  size = if ordered.per_pallet is some(count) { " in {count}s" } else { "" }
  "{ordered.quantity} {ordered.carton.name}{size}"
}

// Each order as "A for Ann: 5 Box, 20 Café in 8s", or else the mistake.
fn described_orders(text: Str) -> Text {
  orders = orders_in(text) catch e { return "{e.line}: {e.message}" }
  orders
    .map(order => {
      cartons = order.item.cartons.map(ordered => described_carton(ordered)).join(", ")
      "{order.name} for {order.item.customer.name}: {cartons}"
    })
    .join("; ")
}

fn described_rows(rows: Str) -> Text { described_orders(order_header + rows) }

test "orders and their cartons go by their first rows, and repeated rows are added" {
  expect described_rows(
    "B,Ann,Café,1\nA,Bo Ltd,Box,2\nB,Ann,Box,4\n B ,Ann,Café,8\nA,Bo Ltd,Café,16"
  ) == "B for Ann: 9 Café, 4 Box; A for Bo Ltd: 2 Box, 16 Café"
  expect described_rows("A,Ann,Box,100000\nA,Ann,Box,100000") == "A for Ann: 200000 Box"
}

test "customers and cartons are matched ignoring case, and spelled as in their own lists" {
  expect described_rows("A,BO LTD,CAFÉ,1\nA,\u{a0}bo ltd,cafe\u{301},2") == "A for Bo Ltd: 3 Café"
}

test "an order gets the carton that it spells, of two long names that are only typed differently" {
  names: List<Text> = ["é".repeat(128), "e\u{301}".repeat(128)]
  name = names[each(0, 1)]
  expect orders_in("{order_header}A,Ann,{name},1", names)[0].item.cartons[0].carton.name == name
}

test "a list of orders is read like the others" {
  text = "\u{feff}Quantity; Carton;name;Order;name;customer\r\n;;;;;\r\n5; Box ;x;A/1;y;Ann\r\n"
  expect described_orders(text) == "A/1 for Ann: 5 Box"
  expect orders_in(text)[0].folder == "A_1"
  expect described_orders(each("", order_header)) == "1: the list is empty"
  expect described_orders("customer,carton,quantity\nAnn,Box,1")
    == "1: there's no column called order"
  expect described_orders("order,customer,carton\nA,Ann,Box")
    == "2: quantity: there's no column with this name"
}

test "a quantity is a whole number from 1 to 100000" {
  expect described_rows("A,Ann,Box,{each(-1, 0, 100_001)}")
    == "2: quantity: must be from 1 to 100000"
  expect described_rows("A,Ann,Box,1.5") == "2: quantity: must be a whole number"
}

test "only the very same name of an order may repeat" {
  expect described_rows("A/1,Ann,Box,1\nA/1,Ann,Box,1\n{each("a/1", "A:1")},Ann,Box,1")
    == "4: the order is too like the one on line 2"
  expect described_rows(" ,Ann,Box,1") == "2: the order is blank"
}

test "an unknown customer or carton is a mistake that names it" {
  expect described_rows("A,Ann,Box,1\nB,Anne,Box,1") == "3: there's no customer called Anne"
  expect described_rows("A,Ann,a_b,1") == "2: there's no carton called a_b"
  expect described_rows("A,,Box,1") == "2: the customer is blank"
  expect described_rows("A,Ann, ,1") == "2: the carton is blank"
}

test "a second customer in an order is a mistake, which comes before any on a later line" {
  expect described_rows("A,Ann,Box,1\nB,Bo Ltd,Box,1\nA,bo ltd,Café,1\nC,Ann,Box,0")
    == "4: order A is for Ann on line 2, so it can't be for Bo Ltd too"
}

type Choice = Int where 0 <= it <= 2

test "every order has the sum of its rows for each carton, and nothing else" (
  rows: [(Choice, Choice, QuantityCell); 8],
) {
  names: List<Text> = ["Box", "Café", "a/b"]
  text =
    rows.map(((order, carton, quantity)) => "{order},Ann,{names[carton]},{quantity}\n").join("")
  var found = List<(Text, Text, Int)>()
  for order in orders_in(order_header + text) {
    for ordered in order.item.cartons {
      found.push((order.name, ordered.carton.name, ordered.quantity))
    }
  }

  expect found.size == Set.of(rows.map(row => (row.0, row.1))).size
  for (order, carton, _) in rows {
    total = rows.filter(row => row.0 == order and row.1 == carton).sum(row => row.2)
    expect found.has(("{order}", names[carton], total))
  }
}

fn described_per_pallet(rows: Str) -> Text { described_orders(per_pallet_header + rows) }

test "per_pallet is blank, or a whole number from 1 to 100000" {
  count = each(1, 100_000)
  expect described_per_pallet("A,Ann,Box,5,{count}") == "A for Ann: 5 Box in {count}s"
  expect described_per_pallet("A,Ann,Box,5,{each("", " ")}") == "A for Ann: 5 Box"
  expect described_per_pallet("A,Ann,Box,5,{each(-1, 0, 100_001)}")
    == "2: per_pallet: must be from 1 to 100000"
  expect described_per_pallet("A,Ann,Box,5,{each("1.5", "many", "-")}")
    == "2: per_pallet: must be a whole number"
}

test "per_pallet is found like any other column, and only in the list of orders" {
  expect described_orders(" Per_Pallet ;order;x;customer;x;carton;quantity\n 4 ;A;;Ann;;Box;9")
    == "A for Ann: 9 Box in 4s"
  expect described_orders("order,customer,carton,quantity,per_pallet,PER_PALLET\nA,Ann,Box,9,4,5")
    .starts_with("1: ")
  expect goods_lists.read_cartons("per_pallet,{carton_header}many,Box,400,300,250,10,100").size == 1
}

test "rows that are added together keep their per_pallet, and other rows may differ" {
  expect described_per_pallet(
    "A,Ann,Box,1,40\nA,Ann,Café,2,8\nB,Ann,Box,4,\nC,Ann,Box,8,32\nA,Ann,BOX,16,040\nB,Ann,Box,32,"
  ) == "A for Ann: 17 Box in 40s, 2 Café in 8s; B for Ann: 36 Box; C for Ann: 8 Box in 32s"
}

test "the first row whose per_pallet differs is a mistake, even if one of the two is blank" {
  expect described_per_pallet(
    "A,Ann,Box,1,40\nA,Ann,Box,1,40\nA,Ann,box,1,{each("32", "")}\nA,Ann,Box,1,0"
  ) == "4: per_pallet: must be 40, as on this order's first row of Box"
  expect described_per_pallet("A,Ann,Box,1,\nA,Ann,Box,1,40")
    == "3: per_pallet: must be blank, as on this order's first row of Box"
}

// None is a letter.
const fillers: List<Text> = [
  "",
  "",
  " ",
  "_",
  "-",
  "\u{a0}",
  "\u{200b}",
  "\u{feff}",
  "\n",
  ",",
  ";",
  "\"",
  "2",
  "–",
  "№",
]

// How one letter of a heading is typed.
data Keystroke { is_capital: Bool, filler: u8 }

fn typed(letters: Str, strokes: [Keystroke]) -> Text {
  var heading = ""
  for at, stroke in strokes[..letters.size + 1] {
    letter = letters.slice(at, at + 1) else ""
    heading.add(fillers[Int(stroke.filler) % fillers.size])
    heading.add(if stroke.is_capital { letter.upper_ascii() } else { "{letter}" })
  }

  heading
}

// One row of 9 boxes, with a 4 under each of these headings. The headings are on line 3.
fn described_under(headings: [Text], at: Int, separator: csv.Separator) -> Text {
  var header: List<Text> = ["order", "customer", "carton", "quantity"]
  var row: List<Text> = ["A", "Ann", "Box", "9"]
  for heading in headings {
    header.insert(at, heading)
    row.insert(at, "4")
  }

  var out = csv.Writer.for_programs(separator)
  out.write_row(header)
  out.write_row(row)
  described_orders("\u{feff}\n\n{out.take_text()}")
}

type Column = Int where 0 <= it <= 4

test "any other heading with the letters of per_pallet is refused, and never ignored" (
  strokes: [Keystroke; 17],
  at: Column,
) {
  heading = typed(each("perpallet", "cartonsperpallet"), strokes)
  if heading.trim().lower_ascii() == "per_pallet" { return }  // The next test has these.

  others: List<Text> = each([], ["per_pallet"], [heading], ["note", "note"])
  expect described_under(others + [heading], at, each(',', ';', '\t'))
    .starts_with("3: column {at + 1}'s heading is like per_pallet")
}

test "per_pallet itself is read, in any column" (at: Column) {
  heading = each("per_pallet", " PER_Pallet\n")
  expect described_under([heading], at, each(',', ';', '\t')) == "A for Ann: 9 Box in 4s"
}

test "a heading with any other letters is ignored" (strokes: [Keystroke; 17], at: Column) {
  letters = each("priceperpallet", "perpallets", "cartonperpallet", "pallet", "perpalet")
  expect described_under([typed(letters, strokes)], at, ',') == "A for Ann: 9 Box"
  expect described_under(["{typed("perpallet", strokes)}{each("é", "箱")}"], at, ',')
    == "A for Ann: 9 Box"
}
