import ./lists { Named }
import ./samples { box, euro }

const lone_box = planner.plan(box, euro, planner.Wishes { max_cartons: 1 })

// What the table says of the folder has to survive the marks that are added for spreadsheets.
fn expect_true_folder(name: Str) {
  if unicode.trim(name).is_empty() { return }  // A list refuses these.

  var list = csv.Writer.for_programs(',')
  list.write_row(["name", "length_mm", "width_mm", "height_mm", "weight_kg", "max_load_kg"])
  list.write_row(["{name}", "400", "300", "250", "10", "100"])
  carton = lists.read_cartons(list.take_text())[0]
  customer = Named { name: carton.name, folder: carton.folder, line: 2, item: euro }
  job = Job { customer, carton, outcome: :planned(lone_box) }
  expect csv.rows(summary([job]), ',')[1].last() == job.folder()
}

test "the table gives the true folder, whatever the name" (name: Text) { expect_true_folder(name) }

test "the table gives the true folder, whichever signs meet in the name" {
  signs = " \t\r\n!\"#$%&'()*+,-./:;<=>?@[\\]^_`\{|}~＝＠＋－，；−".char_list()
  for first in signs {
    for second in signs {
      for name in ["{first}{second}", "a{first}{second}1", "a,{first}{second}b"] {
        expect_true_folder(name)
      }
    }
  }
}
