import ./goods { Carton, Pallet }
import ./lists { Named }
import ./shipments { Item, Lot, Numbers }
import ./samples { box, euro }

const lone_box = planner.plan(box, euro, planner.Wishes { max_cartons: 1 })

// An order for one carton, which has the carton's name.
fn lone_shipment(carton: Named<Carton>, customer: Named<Pallet>) -> Shipment {
  lot = Lot { numbers: Numbers { first: 1, last: 1 }, plan: Frozen.of(lone_box) }
  items: List<Item> = [Item { carton, quantity: 1, lots: [lot], misfit: none }]
  Shipment { order: carton.name, folder: "orders/{carton.folder}", customer, items }
}

// What the table says of the folder has to survive the marks that are added for spreadsheets.
fn expect_true_folder(name: Str) {
  if unicode.trim(name).is_empty() { return }  // A list refuses these.

  var list = csv.Writer.for_programs(',')
  list.write_row(["name", "length_mm", "width_mm", "height_mm", "weight_kg", "max_load_kg"])
  list.write_row(["{name}", "400", "300", "250", "10", "100"])
  carton = lists.read_cartons(list.take_text())[0]
  customer = Named { name: carton.name, folder: carton.folder, line: 2, item: euro }
  job = Job { customer, carton, outcome: :planned(lone_box) }
  expect csv.rows(summary([job]), ',')[1].last() == job.folder()
  shipment = lone_shipment(carton, customer)
  expect csv.rows(pallet_list([shipment]), ',')[1].last() == "orders/{carton.folder}/1"
}

test "the table gives the true folder, whatever the name" (name: Text) { expect_true_folder(name) }

test "the table gives the true folder, whichever signs meet in the name" {
  signs = " \t\r\n!\"#$%&'()*+,-./:;<=>?@[\\]^_`\{|}~＝＠＋－，；−".char_list()
  for first in signs {
    for second in signs {
      for name in ["{first}{second}", "a{first}{second}1", "a,{first}{second}b"] {
        expect_true_folder(name)
      }
    }
  }
}

test "the table of pallets marks a name just as the table of cartons per pallet does" {
  name = each("=1+1", "@a", "-x", "007", "3-4", "a,=b", "Plain")
  (carton, customer) = (samples.named(name, box), samples.named(name, euro))
  marked = csv.rows(summary([Job { customer, carton, outcome: :planned(lone_box) }]), ',')[1][0]
  row = csv.rows(pallet_list([lone_shipment(carton, customer)]), ',')[1]
  expect [row[0], row[2], row[3]] == [marked, marked, marked]
  expect (marked == name) == (name == "Plain")
}
