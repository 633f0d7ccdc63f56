// These tests run the real main on a simulated machine.
import csv
import server/scenarios {
  CommandResult, check_all_or_nothing, check_concurrent, read_file, run_command, write_file,
}

const carton_header = "name,length_mm,width_mm,height_mm,weight_kg,max_load_kg\n"
const carton_list = carton_header + "Box,600,400,500,10,100\nMast,200,200,3000,5,0\n"

const customer_header = "name,pallet_length_mm,pallet_width_mm,pallet_height_mm,max_height_mm,"
  + "overhang_mm,min_support_percent,max_cargo_kg\n"

const customer_list = customer_header + "Ann,1000,1000,150,1200,0,90,60"

fn with_tool(scene: fn()) {
  scenarios.run(
    main,
    autostart: false,
    files: [("cartons.csv", carton_list), ("customers.csv", customer_list)],
    scene,
  )
}

test "prints the cartons per pallet" with scenarios {
  with_tool(() => {
    table = """
      Customer  Carton  Cartons  Layers     Pattern   Seams               Limited by
      Ann       Box           6  1 x 4 + 2  pinwheel  partly interlocked  weight
      Ann       Mast          0  -          -         -                   too tall

      """
    expect run_command("cartons.csv customers.csv out") == CommandResult { stdout: table }
    expect run_command("cartons.csv customers.csv out --max-cartons {Int.max_value()}").stdout
      == table
    expect run_command("cartons.csv customers.csv out --max-cartons 4").stdout
      .contains("4  1 x 4   pinwheel  single layer  requested count")
  })
}

const cereal = "Cereal,590,390,310,4.2,14\n"
const lamp = "Floor lamp,1250,260,240,6,40\n"
const soup = "Tinned soup,400,300,220,12.5,140\n"
const towels = "Towels,565,380,390,15,225\n"
const nordmarkt = "Nordmarkt,1200,800,144,1600,0,80,\n"
const euro = "Euro,1200,800,144,1800,0,80,\n"

fn expect_table(cartons: Str, customer: Str, options: Str, table: Str) {
  with_tool(() => {
    write_file("cartons.csv", carton_header + cartons)
    write_file("customers.csv", customer_header + customer)
    expect run_command("cartons.csv customers.csv out {options}") == CommandResult { stdout: table }
  })
}

test "the end of an order isn't cut short to cross its seams" with scenarios {
  expect_table(
    cereal,
    nordmarkt,
    "--max-cartons 12",
    """
      Customer   Carton  Cartons  Layers  Pattern  Seams            Limited by
      Nordmarkt  Cereal       12  3 x 4   rows     not interlocked  requested count

      """,
  )

  expect_table(
    cereal,
    nordmarkt,
    "--max-cartons 13",
    """
      Customer   Carton  Cartons  Layers     Pattern  Seams            Limited by
      Nordmarkt  Cereal       13  3 x 4 + 1  rows     not interlocked  requested count

      """,
  )

  expect_table(
    towels,
    euro,
    "--max-cartons 15",
    """
      Customer  Carton  Cartons  Layers     Pattern  Seams            Limited by
      Euro      Towels       15  3 x 4 + 3  rows     not interlocked  requested count

      """,
  )
}

test "the end of an order is interlocked if that leaves no carton behind" with scenarios {
  expect_table(
    cereal,
    nordmarkt,
    "--max-cartons 11",
    """
      Customer   Carton  Cartons  Layers     Pattern       Seams        Limited by
      Nordmarkt  Cereal       11  3 x 3 + 2  split blocks  interlocked  requested count

      """,
  )
}

test "an order may fill the pallet exactly" with scenarios {
  expect_table(
    cereal + lamp,
    nordmarkt,
    "--max-cartons 16",
    """
      Customer   Carton      Cartons  Layers  Pattern  Seams            Limited by
      Nordmarkt  Cereal           16  4 x 4   rows     not interlocked  requested count
      Nordmarkt  Floor lamp        0  -       -        -                too large for the pallet

      """,
  )
}

test "an order that's more than the pallet takes may still give up cartons for crossed seams"
    with scenarios {
  expect_table(
    towels,
    euro,
    "--max-cartons 15 --interlock-cost 25",
    """
      Customer  Carton  Cartons  Layers  Pattern       Seams        Limited by
      Euro      Towels       12  4 x 3   split blocks  interlocked  height

      """,
  )

  expect_table(
    soup + cereal,
    nordmarkt,
    "--max-cartons 46",
    """
      Customer   Carton       Cartons  Layers   Pattern              Seams            Limited by
      Nordmarkt  Tinned soup       45  6 x 8/7  rows / split blocks  interlocked      height
      Nordmarkt  Cereal            16  4 x 4    rows                 not interlocked  height

      """,
  )
}

const wine = "Wine,470,184,204,15,225\n"

test "a stack that stands as separate towers is only partly interlocked" with scenarios {
  expect_table(
    wine + "Napkins,400,200,300,3,60\n" + soup,
    euro,
    "",
    """
      Customer  Carton       Cartons  Layers   Pattern              Seams               Limited by
      Euro      Wine              72  8 x 9    split blocks         partly interlocked  height
      Euro      Napkins           60  5 x 12   split blocks         partly interlocked  height
      Euro      Tinned soup       53  7 x 8/7  rows / split blocks  interlocked         height

      """,
  )

  expect_table(
    "Pillows,590,290,410,6,60\n",
    euro,
    "",
    """
      Customer  Carton   Cartons  Layers  Pattern       Seams               Limited by
      Euro      Pillows       16  4 x 4   split blocks  partly interlocked  height

      """,
  )
}

test "a partial top makes towers, and the loose cartons around them don't" with scenarios {
  expect_table(
    soup,
    "Nine,1200,800,144,1800,0,80,112.5\nTen,1200,800,144,1800,0,80,125\n",
    "",
    """
      Customer  Carton       Cartons  Layers     Pattern              Seams               Limited by
      Nine      Tinned soup        9  1 x 8 + 1  rows / split blocks  interlocked         weight
      Ten       Tinned soup       10  1 x 8 + 2  rows / pinwheel      partly interlocked  weight

      """,
  )
}

test "the files of a partly interlocked stack say so, and ask for wrapping" with scenarios {
  with_tool(() => {
    write_file("cartons.csv", carton_header + wine)
    write_file("customers.csv", customer_header + euro)
    expect run_command("cartons.csv customers.csv out").exit_code == 0
    expect read_file("out/cartons-per-pallet.csv") is some(table)
      and table.contains(",split blocks,partly interlocked,")
    sheet = read_file("out/sheets/Euro/Wine/sheet.html") else panic("there's no sheet")
    expect sheet.contains("<td>split blocks, partly interlocked</td>")
    expect sheet.contains(
      "This stack stands as 3 separate towers, so it needs wrapping or strapping."
    )
  })
}

const plates = "Plates,370,430,250,8,100\n"

// The run stops with this message, and prints and writes nothing else.
fn expect_mistake(cartons: Str, customers: Str, options: Str, message: Str) {
  with_tool(() => {
    write_file("cartons.csv", carton_header + cartons)
    write_file("customers.csv", customer_header + customers)
    expect run_command("cartons.csv customers.csv out {options}")
      == CommandResult { exit_code: 1, stderr: "pallet-sheets: {message}\n" }
    expect read_file("out/cartons-per-pallet.csv") is none
  })
}

test "support of half the base is a mistake, since a carton could tip" with scenarios {
  expect_mistake(
    plates,
    euro + "Lax,1200,800,144,1600,0,50,\n",
    "",
    "customers.csv: line 3: min_support_percent: must be from 51 to 100",
  )
}

test "support of just over half is enough" with scenarios {
  expect_table(
    plates,
    "Lax,1200,800,144,1600,0,51,\n",
    "",
    """
      Customer  Carton  Cartons  Layers  Pattern              Seams        Limited by
      Lax       Plates       20  5 x 4   rows / split blocks  interlocked  height

      """,
  )
}

const candles = "Candles,12,10,8,5,50\n"
const pins = "Pins,30,16,100,0.05,1\n"
const tray = "Tray,1200,800,144,300,0,80,\n"

fn too_small(line: Int, customer: Str) -> Text {
  "cartons.csv: line {line}: too small for the pallet of {customer}. Are the sizes in millimeters?"
}

test "a carton in inches is a mistake" with scenarios {
  expect_mistake(soup + candles, euro, "", too_small(3, "Euro"))
}

test "a deck may have 2,000 times the area of a base" with scenarios {
  expect_table(
    pins,
    tray,
    "",
    """
      Customer  Carton  Cartons  Layers    Pattern  Seams         Limited by
      Tray      Pins       2000  1 x 2000  rows     single layer  height

      """,
  )
}

test "a deck may have no more than that" with scenarios {
  expect_mistake(pins, tray + "Longer,1201,800,144,300,0,80,\n", "", too_small(2, "Longer"))
}

test "a carton is too small even if it couldn't go on, and with any options" with scenarios {
  carton = each(candles, "Too tall,12,10,5000,5,50\n", "Too heavy,12,10,8,501,50\n")
  options = each("", "--max-cartons 1", "--interlock-cost 0")
  expect_mistake(carton, "Light,1200,800,144,1800,0,80,500\n", options, too_small(2, "Light"))
}

test "any other mistake in either list comes before a carton that's too small" with scenarios {
  expect_mistake(
    candles + "Box,0,400,500,10,100\n",
    euro,
    "",
    "cartons.csv: line 3: length_mm: must be from 1 to 100000",
  )

  expect_mistake(candles, euro + ",1,1,0,1,0,80,\n", "", "customers.csv: line 3: the name is blank")
}

type Side = Int where 1 <= it <= 3
type DeckLength = Int where 1999 <= it <= 2001

// Every carton is too tall, so the lists that are accepted take no time to plan.
test "the first carton that's too small is named, with its first such customer" (
  bases: [(Side, Side); 3],
  decks: [(DeckLength, Side); 3],
) with scenarios {
  set_time_limit(120s)
  var cartons = "", customers = ""
  for n, (length, width) in bases { cartons.add("\nBox {n},{length},{width},5000,1,1\n") }
  for n, (length, width) in decks { customers.add("Shop {n},{length},{width},0,900,50,80,\n") }
  for row, (length, width) in bases {
    if decks.find_where(((x, y)) => x * y > 2000 * length * width) is some(n) {
      expect_mistake(cartons, customers, "", too_small(3 + 2 * row, "Shop {n}"))
      return
    }
  }

  with_tool(() => {
    write_file("cartons.csv", carton_header + cartons)
    write_file("customers.csv", customer_header + customers)
    expect run_command("cartons.csv customers.csv out").stdout.count("too tall") == 9
  })
}

test "each kind of failure has its exit code" with scenarios {
  with_tool(() => {
    write_file("bad.csv", carton_header + "Box,0,400,500,10,100\n")
    expect run_command("bad.csv customers.csv out") == CommandResult {
      exit_code: 1,
      stderr: "pallet-sheets: bad.csv: line 2: length_mm: must be from 1 to 100000\n",
    }

    expect run_command("cartons.csv x out")
      == CommandResult { exit_code: 2, stderr: "pallet-sheets: \"x\": no such file or folder\n" }
    expect run_command("cartons.csv customers.csv no/out") == CommandResult {
      exit_code: 3,
      stderr: "pallet-sheets: can't write no/out: no such file or folder\n",
    }

    expect run_command("cartons.csv customers.csv out --max-cartons 0").exit_code == 2
    expect run_command("cartons.csv customers.csv out --interlock-cost 101").exit_code == 2
  })
}

test "writes the table and each placement list" with scenarios {
  with_tool(() => {
    expect run_command("cartons.csv customers.csv out").exit_code == 0
    expect read_file("out/cartons-per-pallet.csv")
      == "\u{feff}"
        + "customer,carton,cartons_per_pallet,limited_by,layers,cartons_per_layer,pattern,seams,"
        + "crossing_percent,most_found,height_mm,cargo_kg,folder\r\n"
        + `"Ann","Box","6","weight","2","1 x 4 + 2","pinwheel","partly interlocked",`
        + `"100","6","1150","60","sheets/Ann/Box"`
        + "\r\n"
        + "Ann,Mast,0,too tall,,,,,,,,,\r\n"
    expect read_file("out/sheets/Ann/Box/placements.csv") == """
      step,layer,x_mm,y_mm,z_mm,size_x_mm,size_y_mm,size_z_mm,rotation_deg,support_percent,load_kg
      1,1,0,400,0,400,600,500,90,100,6.667
      2,1,400,600,0,600,400,500,0,100,3.334
      3,1,0,0,0,600,400,500,0,100,3.334
      4,1,600,0,0,400,600,500,90,100,6.667
      5,2,0,600,500,600,400,500,0,100,0
      6,2,400,0,500,600,400,500,0,100,0

      """
    expect read_file("out/sheets/Ann/Mast/placements.csv") is none
  })
}

test "a name that's too long for a folder still gets its sheets" with scenarios {
  with_tool(() => {
    write_file("cartons.csv", "{carton_header}{"茶".repeat(86)},600,400,500,10,100\n")
    expect run_command("cartons.csv customers.csv out").exit_code == 0
    expect read_file("out/sheets/Ann/{"茶".repeat(85)}/sheet.html") is some(sheet)
      and sheet.contains("<h1>{"茶".repeat(86)} for Ann</h1>")
  })
}

test "the table gives the right folder for a name that looks like a formula" with scenarios {
  with_tool(() => {
    write_file("cartons.csv", carton_header + "\"Peas,-18C\",600,400,500,10,100\n")
    expect run_command("cartons.csv customers.csv out").exit_code == 0
    rows = csv.rows(read_file("out/cartons-per-pallet.csv") else "", ',')
    expect rows[1].last() is some(folder) and read_file("out/{folder}/placements.csv") is not none
  })
}

test "writes a diagram for each layer, and none is left from a taller stack" with scenarios {
  with_tool(() => {
    expect run_command("cartons.csv customers.csv out").exit_code == 0
    expect read_file("out/sheets/Ann/Box/layer-02.svg") is some(picture)
      and picture.contains("Layer 2 of 2")
    expect run_command("cartons.csv customers.csv out --max-cartons 4").exit_code == 0
    expect read_file("out/sheets/Ann/Box/layer-01.svg") is some(only)
      and only.contains("Box for Ann")
    expect read_file("out/sheets/Ann/Box/layer-02.svg") is none
  })
}

test "a new run leaves no list for a carton that no longer fits" with scenarios {
  with_tool(() => {
    expect run_command("cartons.csv customers.csv out").exit_code == 0
    write_file("cartons.csv", carton_header + "Box,600,400,5000,10,100\n")
    expect run_command("cartons.csv customers.csv out").exit_code == 0
    expect read_file("out/sheets/Ann/Box/placements.csv") is none
  })
}

test "a file that someone else put in the folder is never removed" with scenarios {
  name = each("notes.txt", "sheets/Ann/Box/notes.txt")
  was_run_before = each(false, true)
  with_tool(() => {
    if was_run_before {
      expect run_command("cartons.csv customers.csv out").exit_code == 0
    }

    write_file("out/{name}", "mine")
    expect run_command("cartons.csv customers.csv out") == CommandResult {
      exit_code: 3,
      stderr: "pallet-sheets: out holds {name}, which this program didn't write. Move it, or choose another folder\n",
    }

    expect read_file("out/{name}") == "mine"
  })
}

test "whatever fails, the folder holds the old sheets or the new ones" with scenarios {
  with_tool(() => {
    expect run_command("cartons.csv customers.csv out").exit_code == 0
    check_all_or_nothing("cartons.csv customers.csv out --max-cartons 1")
  })
}

test "two runs at once act as if one ran after the other" with scenarios {
  was_run_before = each(false, true)
  with_tool(() => {
    if was_run_before {
      expect run_command("cartons.csv customers.csv out").exit_code == 0
    }

    check_concurrent(
      "cartons.csv customers.csv out --max-cartons 5",
      "cartons.csv customers.csv out --max-cartons 1",
      busy: ["busy"],
    )
  })
}
