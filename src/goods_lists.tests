import ./samples { box, euro }
import ./sample_lists { carton_header, customer_header }

pub fn carton_mistake(text: Str) -> Text {
  _ = read_cartons(text) catch e { return "{e.line}: {e.message}" }
  "none"
}

pub fn row_mistake(rows: Str) -> Text { carton_mistake(carton_header + rows) }

fn customer_mistake(text: Str) -> Text {
  _ = read_customers(text) catch e { return "{e.line}: {e.message}" }
  "none"
}

test "reads cartons and customers" {
  expect read_cartons(carton_header + "Box,400,300,250,10,100\n")
    == [Named { name: "Box", folder: "Box", line: 2, item: box }]
  customers =
    read_customers(customer_header + "A,1200,800,150,1150,0,75,\nB,1200,800,150,1150,5,75,0.5\n")
  expect customers.map(customer => customer.item)
    == [euro, Pallet { ..euro, overhang: 5, max_cargo: 500 }]
}

test "a bad number is reported with its line and column" {
  expect row_mistake("A,1,1,1,1,0\nB,0,1,1,1,1") == "3: length_mm: must be from 1 to 100000"
  expect row_mistake("A,1,100001,1,1,1") == "2: width_mm: must be from 1 to 100000"
  expect row_mistake("A,1,1,1.5,1,1") == "2: height_mm: must be a whole number"
  expect row_mistake("A,1,1,1,0,1") == "2: weight_kg: must be from 0.001 to 100000"
  expect row_mistake("A,1,1,1,1,-1") == "2: max_load_kg: must be from 0 to 100000"
  expect row_mistake("A,1,1") == "2: a row has a different number of cells than the header"
  expect customer_mistake(customer_header + "A,1200,800,150,150,0,75,")
    == "2: max_height_mm includes the pallet, so it must be above pallet_height_mm"
}

test "the required support has to be from 51 to 100 percent" {
  percent = each(-1..=101)
  text = customer_header + "A,1200,800,150,1150,0,{percent},"
  if 51 <= percent <= 100 {
    expect read_customers(text)[0].item.min_support == percent
  } else {
    expect customer_mistake(text) == "2: min_support_percent: must be from 51 to 100"
  }
}

test "a misspelled heading doesn't lift a limit" {
  header = customer_header.replace("max_cargo_kg", "max_kg")
  expect customer_mistake(header + "A,1200,800,150,1150,0,75,5")
    == "2: max_cargo_kg: there's no column with this name"
}

test "these lists ignore a heading that's like per_pallet" {
  expect read_cartons("Cartons per pallet,{carton_header}45,Box,400,300,250,10,100").size == 1
  expect read_customers("per pallet,{customer_header}45,A,1200,800,150,1150,0,75,").size == 1
}
