import ./goods { Carton, Pallet }
import ./goods_lists
import ./lists { Named }
import ./shipments { Item, Lot, Numbers }
import ./samples { box, euro }

const lone_box = planner.plan(box, euro, planner.Wishes { max_cartons: 1 })

// An order for one carton, which has the carton's name.
fn lone_shipment(carton: Named<Carton>, customer: Named<Pallet>) -> Shipment {
  lot = Lot { numbers: Numbers { first: 1, last: 1 }, plan: Frozen.of(lone_box) }
  items: List<Item> = [Item { carton, quantity: 1, lots: [lot], misfit: none }]
  Shipment { order: carton.name, folder: "orders/{carton.folder}", customer, items }
}

// What the table says of the folder has to survive the marks that are added for spreadsheets.
fn expect_true_folder(name: Str) {
  if unicode.trim(name).is_empty() { return }  // A list refuses these.

  var list = csv.Writer.for_programs(',')
  list.write_row(["name", "length_mm", "width_mm", "height_mm", "weight_kg", "max_load_kg"])
  list.write_row(["{name}", "400", "300", "250", "10", "100"])
  carton = goods_lists.read_cartons(list.take_text())[0]
  customer = Named { name: carton.name, folder: carton.folder, line: 2, item: euro }
  entry = Entry { customer, carton, outcome: :planned(Frozen.of(lone_box)) }
  expect csv.rows(summary([entry]), ',')[1].last() == entry.folder()
  shipment = lone_shipment(carton, customer)
  expect csv.rows(pallet_list([shipment]), ',')[1].last() == "orders/{carton.folder}/1"
}

test "the table gives the true folder, whatever the name" (name: Text) { expect_true_folder(name) }

test "the table gives the true folder, whichever signs meet in the name" {
  signs = " \t\r\n!\"#$%&'()*+,-./:;<=>?@[\\]^_`\{|}~＝＠＋－，；−".char_list()
  for first in signs {
    for second in signs {
      for name in ["{first}{second}", "a{first}{second}1", "a,{first}{second}b"] {
        expect_true_folder(name)
      }
    }
  }
}

test "the table of pallets marks a name just as the table of cartons per pallet does" {
  name = each("=1+1", "@a", "-x", "007", "3-4", "a,=b", "Plain")
  (carton, customer) = (samples.named(name, box), samples.named(name, euro))
  marked = csv.rows(
    summary([Entry { customer, carton, outcome: :planned(Frozen.of(lone_box)) }]),
    ',',
  )[1][0]
  row = csv.rows(pallet_list([lone_shipment(carton, customer)]), ',')[1]
  expect [row[0], row[2], row[3]] == [marked, marked, marked]
  expect (marked == name) == (name == "Plain")
}

// The cell of each name in each table, for an order, a customer and a carton that all have it.
fn name_cells(name: Str) -> List<Text> {
  (carton, customer) = (samples.named(name, box), samples.named(name, euro))
  entry =
    csv.rows(summary([Entry { customer, carton, outcome: :planned(Frozen.of(lone_box)) }]), ',')[1]
  pallet = csv.rows(pallet_list([lone_shipment(carton, customer)]), ',')[1]
  [entry[0], entry[1], pallet[0], pallet[2], pallet[3]]
}

const months: List<Text> = [
  "january", "february", "march", "april", "may", "june", "july", "august", "september", "october",
  "november", "december", "jan", "feb", "mar", "apr", "jun", "jul", "aug", "sep", "sept", "oct",
  "nov", "dec",
]

// What may stand beside the month in a date.
fn digits_and_signs(picks: [u8]) -> Text {
  choices = " -/.,0179".char_list()
  picks.map(pick => "{choices[Int(pick) % choices.size]}").join("")
}

test "a month with digits and signs gets one mark in front, in every column of names" (
  before: List<u8>,
  after: List<u8>,
  capitals: [Bool; 9],
) {
  var month = ""
  for at, c in each(months).char_list() {
    month.add(if capitals[at] { "{c}".upper_ascii() } else { "{c}" })
  }

  name = digits_and_signs(before) + each("{month}3", "3{month}") + digits_and_signs(after)
  for cell in name_cells(name) {
    expect cell.starts_with("'") and not cell.starts_with("''") and cell.replace("'", "") == name
  }
}

fn expect_no_mark_for_a_month(name: Str) {
  var words = csv.Writer.for_people(',', [:words, :words])
  words.write_row(["{name}", "beside it"])
  expected = csv.rows(words.take_text(), ',')[0][0]
  for cell in name_cells(name) { expect cell == expected }
}

test "a name with anything more or less than that gets no mark for its month" {
  month = each(months)
  for name in [
    "{month}",
    "{month}.",
    "{month} {month} 1",
    "{month}{month}1",
    "{month}x 1",
    "x{month} 1",
    "{month} 1 x",
    "{month}_1",
    "{month}:1",
    "{month} 1é",
    "{month[..2]} 1",
    "{month[..1]}-{month[1..]} 1",
    "{month[..1]}1{month[1..]}",
  ] {
    expect_no_mark_for_a_month(name)
  }

  expect_no_mark_for_a_month(each("Janu 1", "Septe 1", "Okt 1", "12", "1 2", "A-17"))
}
