// Which lists of cartons and customers a run accepts, and which mistake it reports first.
import server/scenarios { CommandResult, run_command, write_file }
import ../main { expect_mistake, expect_table, refusal_of, ship, stack_all, with_lists, with_tool }
import ../sample_lists { candles, customer_header, euro, harbor, pins, plates, soup, tray }

test "each list is read as its own spreadsheet saved it" with scenarios {
  cartons =
    "\u{feff}Width_mm;Unit; Name;length_mm;unit;height_mm;weight_kg;max_load_kg;per pallet\r\n"
      + ";;;;;;;;\r\n300;mm; Tinned soup ;400;mm;220;12,5;140;45\r\n"
  table = """
    Customer      Carton       Cartons  Layers      Pattern       Seams        Limited by
    Harbor Foods  Tinned soup       56  5 x 10 + 6  split blocks  interlocked  weight

    """
  with_tool(() => {
    write_file("cartons.csv", cartons)
    write_file("customers.csv", (customer_header + harbor).replace(",", "\t"))
    expect run_command(stack_all) == CommandResult { stdout: table }
  })
}

test "support of half the base is a mistake, since a carton could tip" with scenarios {
  with_lists(plates, euro + "Lax,1200,800,144,1600,0,50,\n", () => {
    expect_mistake(stack_all, "customers.csv: line 3: min_support_percent: must be from 51 to 100")
  })
}

test "support of just over half is enough" with scenarios {
  expect_table(
    plates,
    "Lax,1200,800,144,1600,0,51,\n",
    "",
    """
      Customer  Carton  Cartons  Layers  Pattern              Seams        Limited by
      Lax       Plates       20  5 x 4   rows / split blocks  interlocked  height

      """,
  )
}

fn too_small(line: Int, customer: Str) -> Text {
  "cartons.csv: line {line}: too small for the pallet of {customer}. Are the sizes in millimeters?"
}

test "a carton in inches is a mistake" with scenarios {
  with_lists(soup + candles, euro, () => { expect_mistake(stack_all, too_small(3, "Euro")) })
}

test "a deck may have 2,000 times the area of a base" with scenarios {
  set_time_limit(120s)
  expect_table(
    pins,
    tray,
    "",
    """
      Customer  Carton  Cartons  Layers    Pattern  Seams         Limited by
      Tray      Pins       2000  1 x 2000  rows     single layer  height

      """,
  )
}

test "a deck may have no more than that" with scenarios {
  with_lists(pins, tray + "Longer,1201,800,144,300,0,80,\n", () => {
    expect_mistake(stack_all, too_small(2, "Longer"))
  })
}

test "a carton is too small even if it couldn't go on, and with any options" with scenarios {
  carton = each(candles, "Too tall,12,10,5000,5,50\n", "Too heavy,12,10,8,501,50\n")
  options = each("", "--max-cartons 1", "--interlock-cost 0")
  with_lists(carton, "Light,1200,800,144,1800,0,80,500\n", () => {
    expect_mistake("{stack_all} {options}", too_small(2, "Light"))
  })
}

type Side = Int where 1 <= it <= 3
type DeckLength = Int where 1999 <= it <= 2001

// Every carton is too tall, so the lists that are accepted take no time to plan.
test "the first carton that's too small is named, with its first such customer" (
  bases: [(Side, Side); 3],
  decks: [(DeckLength, Side); 3],
) with scenarios {
  var cartons = "", customers = ""
  for n, (length, width) in bases { cartons.add("\nBox {n},{length},{width},5000,1,1\n") }
  for n, (length, width) in decks { customers.add("Shop {n},{length},{width},0,900,50,80,\n") }
  for row, (length, width) in bases {
    if decks.find_where(((x, y)) => x * y > 2000 * length * width) is some(n) {
      with_lists(cartons, customers, () => {
        expect_mistake(stack_all, too_small(3 + 2 * row, "Shop {n}"))
      })

      return
    }
  }

  with_lists(cartons, customers, () => {
    expect run_command(stack_all).stdout.count("too tall") == 9
  })
}

test "any other mistake in either list comes before a carton that's too small" with scenarios {
  with_lists(candles + "Box,0,400,500,10,100\n", euro, () => {
    expect_mistake(stack_all, "cartons.csv: line 3: length_mm: must be from 1 to 100000")
  })

  with_lists(candles, euro + ",1,1,0,1,0,80,\n", () => {
    expect_mistake(stack_all, "customers.csv: line 3: the name is blank")
  })
}

test "the orders are read after every check of the other lists" with scenarios {
  with_lists(soup + candles, euro, () => {
    expect_mistake("{stack_all} --orders missing.csv", too_small(3, "Euro"))
  })

  with_tool(() => { expect refusal_of(ship, 2).contains("orders.csv") })
}
