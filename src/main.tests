// Runs the real main on a simulated machine. The options and the exit codes are tested here, and
// the tests in runs/ use these helpers for the rest, a topic to a file.
import server/scenarios { CommandResult, read_file, run_command, write_file }
import ./sample_lists {
  candles, carton_header, cereal, customer_header, euro, harbor, lamp, nordmarkt, oil, order_header,
  pins, plates, soup, towels, tray, wine,
}

pub const stack_all = "cartons.csv customers.csv out"
pub const ship = stack_all + " --orders orders.csv"

const box_and_mast = "Box,600,400,500,10,100\nMast,200,200,3000,5,0\n"
const ann = "Ann,1000,1000,150,1200,0,90,60"

// The machine starts with these rows in cartons.csv and customers.csv, under their headings.
pub fn with_lists(cartons: Str, customers: Str, scene: fn()) {
  (carton_list, customer_list) = (carton_header + cartons, customer_header + customers)
  scenarios.run(
    main,
    autostart: false,
    files: [("cartons.csv", carton_list), ("customers.csv", customer_list)],
    scene,
  )
}

// Ann's pallet takes six of Box, in two layers, and Mast is too tall for it.
pub fn with_tool(scene: fn()) { with_lists(box_and_mast, ann, scene) }

// `orders` is the whole of orders.csv, with its headings.
pub fn with_orders(orders: Str, scene: fn()) {
  with_lists(soup + cereal + lamp + oil, nordmarkt + harbor, () => {
    write_file("orders.csv", orders)
    scene()
  })
}

pub fn expect_table(cartons: Str, customers: Str, options: Str, table: Str) {
  with_lists(cartons, customers, () => {
    expect run_command("{stack_all} {options}") == CommandResult { stdout: table }
  })
}

// The text of each file that the last run lists as written, and of either table, listed or not.
fn output_files() -> List<(Text, Text?)> {
  manifest = read_file("out/.written-files") else ""
  names = manifest.lines() + ["cartons-per-pallet.csv", "pallets.csv"]
  names.map(name => ("{name}", read_file("out/{name}")))
}

// Runs a command that has to be refused, and returns its message. It mustn't print a table or write
// a file, either with no output folder or with that of an earlier run.
pub fn refusal_of(command: Str, exit_code: Int) -> Text {
  answer = run_command(command)
  expect answer.exit_code == exit_code and answer.stdout == ""
  expect output_files().all(((_, text)) => text is none)

  write_file("earlier-cartons.csv", carton_header + box_and_mast)
  write_file("earlier-customers.csv", customer_header + ann)
  expect run_command("earlier-cartons.csv earlier-customers.csv out").exit_code == 0
  earlier = output_files()
  expect run_command(command) == answer and output_files() == earlier
  answer.stderr
}

pub fn expect_mistake(command: Str, message: Str) {
  expect refusal_of(command, 1) == "pallet-sheets: {message}\n"
}

test "prints the cartons per pallet" with scenarios {
  with_tool(() => {
    table = """
      Customer  Carton  Cartons  Layers     Pattern   Seams               Limited by
      Ann       Box           6  1 x 4 + 2  pinwheel  partly interlocked  weight
      Ann       Mast          0  -          -         -                   too tall

      """
    expect run_command(stack_all) == CommandResult { stdout: table }
    expect run_command("{stack_all} --max-cartons {Int.max_value()}").stdout == table
    expect run_command("{stack_all} --max-cartons 4").stdout
      .contains("4  1 x 4   pinwheel  single layer  requested count")
  })
}

test "the end of an order isn't cut short to cross its seams" with scenarios {
  expect_table(
    cereal,
    nordmarkt,
    "--max-cartons 12",
    """
      Customer   Carton  Cartons  Layers  Pattern  Seams            Limited by
      Nordmarkt  Cereal       12  3 x 4   rows     not interlocked  requested count

      """,
  )

  expect_table(
    cereal,
    nordmarkt,
    "--max-cartons 13",
    """
      Customer   Carton  Cartons  Layers     Pattern  Seams            Limited by
      Nordmarkt  Cereal       13  3 x 4 + 1  rows     not interlocked  requested count

      """,
  )

  expect_table(
    towels,
    euro,
    "--max-cartons 15",
    """
      Customer  Carton  Cartons  Layers     Pattern  Seams            Limited by
      Euro      Towels       15  3 x 4 + 3  rows     not interlocked  requested count

      """,
  )
}

test "the end of an order is interlocked if that leaves no carton behind" with scenarios {
  expect_table(
    cereal,
    nordmarkt,
    "--max-cartons 11",
    """
      Customer   Carton  Cartons  Layers     Pattern       Seams        Limited by
      Nordmarkt  Cereal       11  3 x 3 + 2  split blocks  interlocked  requested count

      """,
  )
}

test "an order may fill the pallet exactly" with scenarios {
  expect_table(
    cereal + lamp,
    nordmarkt,
    "--max-cartons 16",
    """
      Customer   Carton      Cartons  Layers  Pattern  Seams            Limited by
      Nordmarkt  Cereal           16  4 x 4   rows     not interlocked  requested count
      Nordmarkt  Floor lamp        0  -       -        -                too large for the pallet

      """,
  )
}

test "an order that's more than the pallet takes may still give up cartons for crossed seams"
    with scenarios {
  expect_table(
    towels,
    euro,
    "--max-cartons 15 --interlock-cost 25",
    """
      Customer  Carton  Cartons  Layers  Pattern       Seams        Limited by
      Euro      Towels       12  4 x 3   split blocks  interlocked  height

      """,
  )

  expect_table(
    soup + cereal,
    nordmarkt,
    "--max-cartons 46",
    """
      Customer   Carton       Cartons  Layers   Pattern              Seams            Limited by
      Nordmarkt  Tinned soup       45  6 x 8/7  rows / split blocks  interlocked      height
      Nordmarkt  Cereal            16  4 x 4    rows                 not interlocked  height

      """,
  )
}

test "a stack that stands as separate towers is only partly interlocked" with scenarios {
  expect_table(
    wine + "Napkins,400,200,300,3,60\n" + soup,
    euro,
    "",
    """
      Customer  Carton       Cartons  Layers   Pattern              Seams               Limited by
      Euro      Wine              72  8 x 9    split blocks         partly interlocked  height
      Euro      Napkins           60  5 x 12   split blocks         partly interlocked  height
      Euro      Tinned soup       53  7 x 8/7  rows / split blocks  interlocked         height

      """,
  )

  expect_table(
    "Pillows,590,290,410,6,60\n",
    euro,
    "",
    """
      Customer  Carton   Cartons  Layers  Pattern       Seams               Limited by
      Euro      Pillows       16  4 x 4   split blocks  partly interlocked  height

      """,
  )
}

test "a partial top makes towers, and the loose cartons around them don't" with scenarios {
  expect_table(
    soup,
    "Nine,1200,800,144,1800,0,80,112.5\nTen,1200,800,144,1800,0,80,125\n",
    "",
    """
      Customer  Carton       Cartons  Layers     Pattern              Seams               Limited by
      Nine      Tinned soup        9  1 x 8 + 1  rows / split blocks  interlocked         weight
      Ten       Tinned soup       10  1 x 8 + 2  rows / pinwheel      partly interlocked  weight

      """,
  )
}

test "the files of a partly interlocked stack say so, and ask for wrapping" with scenarios {
  with_lists(wine, euro, () => {
    expect run_command(stack_all).exit_code == 0
    expect read_file("out/cartons-per-pallet.csv") is some(table)
      and table.contains(",split blocks,partly interlocked,")
    sheet = read_file("out/sheets/Euro/Wine/sheet.html") else panic("there's no sheet")
    expect sheet.contains("<td>split blocks, partly interlocked</td>")
    expect sheet.contains(
      "This stack stands as 3 separate towers, so it needs wrapping or strapping."
    )
  })
}

test "support of half the base is a mistake, since a carton could tip" with scenarios {
  with_lists(plates, euro + "Lax,1200,800,144,1600,0,50,\n", () => {
    expect_mistake(stack_all, "customers.csv: line 3: min_support_percent: must be from 51 to 100")
  })
}

test "support of just over half is enough" with scenarios {
  expect_table(
    plates,
    "Lax,1200,800,144,1600,0,51,\n",
    "",
    """
      Customer  Carton  Cartons  Layers  Pattern              Seams        Limited by
      Lax       Plates       20  5 x 4   rows / split blocks  interlocked  height

      """,
  )
}

fn too_small(line: Int, customer: Str) -> Text {
  "cartons.csv: line {line}: too small for the pallet of {customer}. Are the sizes in millimeters?"
}

test "a carton in inches is a mistake" with scenarios {
  with_lists(soup + candles, euro, () => { expect_mistake(stack_all, too_small(3, "Euro")) })
}

test "a deck may have 2,000 times the area of a base" with scenarios {
  set_time_limit(120s)
  expect_table(
    pins,
    tray,
    "",
    """
      Customer  Carton  Cartons  Layers    Pattern  Seams         Limited by
      Tray      Pins       2000  1 x 2000  rows     single layer  height

      """,
  )
}

test "a deck may have no more than that" with scenarios {
  with_lists(pins, tray + "Longer,1201,800,144,300,0,80,\n", () => {
    expect_mistake(stack_all, too_small(2, "Longer"))
  })
}

test "a carton is too small even if it couldn't go on, and with any options" with scenarios {
  carton = each(candles, "Too tall,12,10,5000,5,50\n", "Too heavy,12,10,8,501,50\n")
  options = each("", "--max-cartons 1", "--interlock-cost 0")
  with_lists(carton, "Light,1200,800,144,1800,0,80,500\n", () => {
    expect_mistake("{stack_all} {options}", too_small(2, "Light"))
  })
}

test "any other mistake in either list comes before a carton that's too small" with scenarios {
  with_lists(candles + "Box,0,400,500,10,100\n", euro, () => {
    expect_mistake(stack_all, "cartons.csv: line 3: length_mm: must be from 1 to 100000")
  })

  with_lists(candles, euro + ",1,1,0,1,0,80,\n", () => {
    expect_mistake(stack_all, "customers.csv: line 3: the name is blank")
  })
}

type Side = Int where 1 <= it <= 3
type DeckLength = Int where 1999 <= it <= 2001

// Every carton is too tall, so the lists that are accepted take no time to plan.
test "the first carton that's too small is named, with its first such customer" (
  bases: [(Side, Side); 3],
  decks: [(DeckLength, Side); 3],
) with scenarios {
  var cartons = "", customers = ""
  for n, (length, width) in bases { cartons.add("\nBox {n},{length},{width},5000,1,1\n") }
  for n, (length, width) in decks { customers.add("Shop {n},{length},{width},0,900,50,80,\n") }
  for row, (length, width) in bases {
    if decks.find_where(((x, y)) => x * y > 2000 * length * width) is some(n) {
      with_lists(cartons, customers, () => {
        expect_mistake(stack_all, too_small(3 + 2 * row, "Shop {n}"))
      })

      return
    }
  }

  with_lists(cartons, customers, () => {
    expect run_command(stack_all).stdout.count("too tall") == 9
  })
}

test "each kind of failure has its exit code" with scenarios {
  (command, exit_code, message) = each(
    ("bad.csv customers.csv out", 1, "bad.csv: line 2: length_mm: must be from 1 to 100000"),
    ("cartons.csv x out", 2, "\"x\": no such file or folder"),
    ("cartons.csv customers.csv no/out", 3, "can't write no/out: no such file or folder"),
  )
  with_tool(() => {
    write_file("bad.csv", carton_header + "Box,0,400,500,10,100\n")
    expect refusal_of(command, exit_code) == "pallet-sheets: {message}\n"
  })
}

test "an option that's out of range is wrong" with scenarios {
  (option, value) = each(("--max-cartons", 0), ("--interlock-cost", 101))
  with_tool(() => {
    expect refusal_of("{stack_all} {option} {value}", 2).contains(option)
  })
}

test "writes the table and each placement list" with scenarios {
  with_tool(() => {
    expect run_command(stack_all).exit_code == 0
    expect read_file("out/cartons-per-pallet.csv")
      == "\u{feff}"
        + "customer,carton,cartons_per_pallet,limited_by,layers,cartons_per_layer,pattern,seams,"
        + "crossing_percent,most_found,height_mm,cargo_kg,folder\r\n"
        + `"Ann","Box","6","weight","2","1 x 4 + 2","pinwheel","partly interlocked",`
        + `"100","6","1150","60","sheets/Ann/Box"`
        + "\r\n"
        + "Ann,Mast,0,too tall,,,,,,,,,\r\n"
    expect read_file("out/sheets/Ann/Box/placements.csv") == """
      step,layer,x_mm,y_mm,z_mm,size_x_mm,size_y_mm,size_z_mm,rotation_deg,support_percent,load_kg
      1,1,0,400,0,400,600,500,90,100,6.667
      2,1,400,600,0,600,400,500,0,100,3.334
      3,1,0,0,0,600,400,500,0,100,3.334
      4,1,600,0,0,400,600,500,90,100,6.667
      5,2,0,600,500,600,400,500,0,100,0
      6,2,400,0,500,600,400,500,0,100,0

      """
    expect read_file("out/sheets/Ann/Mast/placements.csv") is none
  })
}

test "the orders are read after every check of the other lists" with scenarios {
  with_lists(soup + candles, euro, () => {
    expect_mistake("{stack_all} --orders missing.csv", too_small(3, "Euro"))
  })

  with_tool(() => { expect refusal_of(ship, 2).contains("orders.csv") })
}

test "an option that's given twice is wrong, even with the same value" with scenarios {
  (option, first, second) = each(
    ("--orders", "orders.csv", "more.csv"),
    ("--max-cartons", "12", "16"),
    ("--interlock-cost", "0", "20"),
  )
  again = each("{option} {second}", "{option}={first}")
  with_orders(order_header + "C-1,Nordmarkt,Cereal,16\n", () => {
    write_file("more.csv", order_header + "C-2,Nordmarkt,Cereal,16\n")
    expect refusal_of("{option} {first} cartons.csv customers.csv out {again}", 2)
      .contains("{option} was given twice")
  })
}
