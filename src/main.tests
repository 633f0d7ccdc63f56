// Runs the real main on a simulated machine. The options and the exit codes are tested here, and
// the tests in runs/ use these helpers for the rest, a topic to a file.
import server/scenarios { CommandResult, read_file, run_command, write_file }
import ./sample_lists {
  carton_header, cereal, customer_header, harbor, lamp, nordmarkt, oil, order_header, soup,
}

pub const stack_all = "cartons.csv customers.csv out"
pub const ship = stack_all + " --orders orders.csv"

const box_and_mast = "Box,600,400,500,10,100\nMast,200,200,3000,5,0\n"
const ann = "Ann,1000,1000,150,1200,0,90,60"

// The machine starts with these rows in cartons.csv and customers.csv, under their headings.
pub fn with_lists(cartons: Str, customers: Str, scene: fn()) {
  (carton_list, customer_list) = (carton_header + cartons, customer_header + customers)
  scenarios.run(
    main,
    autostart: false,
    files: [("cartons.csv", carton_list), ("customers.csv", customer_list)],
    scene,
  )
}

// Ann's pallet takes six of Box, in two layers, and Mast is too tall for it.
pub fn with_tool(scene: fn()) { with_lists(box_and_mast, ann, scene) }

// `orders` is the whole of orders.csv, with its headings.
pub fn with_orders(orders: Str, scene: fn()) {
  with_lists(soup + cereal + lamp + oil, nordmarkt + harbor, () => {
    write_file("orders.csv", orders)
    scene()
  })
}

pub fn expect_table(cartons: Str, customers: Str, options: Str, table: Str) {
  with_lists(cartons, customers, () => {
    expect run_command("{stack_all} {options}") == CommandResult { stdout: table }
  })
}

// The text of each file that the last run lists as written, and of either table, listed or not.
fn output_files() -> List<(Text, Text?)> {
  manifest = read_file("out/.written-files") else ""
  names = manifest.lines() + ["cartons-per-pallet.csv", "pallets.csv"]
  names.map(name => ("{name}", read_file("out/{name}")))
}

// Runs a command that has to be refused, and returns its message. It mustn't print a table or write
// a file, either with no output folder or with that of an earlier run.
pub fn refusal_of(command: Str, exit_code: Int) -> Text {
  answer = run_command(command)
  expect answer.exit_code == exit_code and answer.stdout == ""
  expect output_files().all(((_, text)) => text is none)

  write_file("earlier-cartons.csv", carton_header + box_and_mast)
  write_file("earlier-customers.csv", customer_header + ann)
  expect run_command("earlier-cartons.csv earlier-customers.csv out").exit_code == 0
  earlier = output_files()
  expect run_command(command) == answer and output_files() == earlier
  answer.stderr
}

pub fn expect_mistake(command: Str, message: Str) {
  expect refusal_of(command, 1) == "pallet-sheets: {message}\n"
}

test "each kind of failure has its exit code" with scenarios {
  (command, exit_code, message) = each(
    ("bad.csv customers.csv out", 1, "bad.csv: line 2: length_mm: must be from 1 to 100000"),
    ("cartons.csv x out", 2, "\"x\": no such file or folder"),
    ("cartons.csv customers.csv no/out", 3, "can't write no/out: no such file or folder"),
  )
  with_tool(() => {
    write_file("bad.csv", carton_header + "Box,0,400,500,10,100\n")
    expect refusal_of(command, exit_code) == "pallet-sheets: {message}\n"
  })
}

test "an option that's out of range is wrong" with scenarios {
  (option, value) = each(("--max-cartons", 0), ("--interlock-cost", 101))
  with_tool(() => {
    expect refusal_of("{stack_all} {option} {value}", 2).contains(option)
  })
}

test "an option that's given twice is wrong, even with the same value" with scenarios {
  (option, first, second) = each(
    ("--orders", "orders.csv", "more.csv"),
    ("--max-cartons", "12", "16"),
    ("--interlock-cost", "0", "20"),
  )
  again = each("{option} {second}", "{option}={first}")
  with_orders(order_header + "C-1,Nordmarkt,Cereal,16\n", () => {
    write_file("more.csv", order_header + "C-2,Nordmarkt,Cereal,16\n")
    expect refusal_of("{option} {first} cartons.csv customers.csv out {again}", 2)
      .contains("{option} was given twice")
  })
}
