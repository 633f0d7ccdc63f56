// Runs whose orders set the number on each pallet.
import server/scenarios { CommandResult, run_command, write_file }
import ../main { expect_mistake, ship, with_lists, with_orders }
import ../sample_lists { per_pallet_header, putty, square }

test "a row's per_pallet fills its pallets, beside a row that has none" with scenarios {
  orders = """
    order,customer,carton,quantity,per_pallet
    B-1,Nordmarkt,Tinned soup,200,40
    B-1,Nordmarkt,Cereal,32,
    B-1,Nordmarkt,Olive oil,100,36

    """
  table = """
    Order  Pallets  Customer   Carton       Cartons  Layers       Pattern              Seams            Limited by
    B-1    1-5      Nordmarkt  Tinned soup       40  5 x 8/7 + 2  rows / split blocks  interlocked      requested count
    B-1    6-7      Nordmarkt  Cereal            16  4 x 4        rows                 not interlocked  height
    B-1    8-9      Nordmarkt  Olive oil         36  3 x 12       pinwheel             interlocked      requested count
    B-1    10       Nordmarkt  Olive oil         28  2 x 12 + 4   pinwheel             interlocked      requested count
    Pallets: 10. Cartons: 332. Left off: 0.

    """
  with_orders(orders, () => { expect run_command(ship) == CommandResult { stdout: table } })
}

test "a remainder joins no pallet of a row that has a per_pallet" with scenarios {
  orders = """
    order,customer,carton,quantity,per_pallet
    B-2,Nordmarkt,Tinned soup,93,45
    B-3,Nordmarkt,Tinned soup,93,

    """
  table = """
    Order  Pallets  Customer   Carton       Cartons  Layers   Pattern              Seams            Limited by
    B-2    1-2      Nordmarkt  Tinned soup       45  6 x 8/7  rows / split blocks  interlocked      height
    B-2    3        Nordmarkt  Tinned soup        3  1 x 3    rows                 single layer     requested count
    B-3    1        Nordmarkt  Tinned soup       45  6 x 8/7  rows / split blocks  interlocked      height
    B-3    2        Nordmarkt  Tinned soup       48  6 x 8    rows                 not interlocked  requested count
    Pallets: 5. Cartons: 186. Left off: 0.

    """
  with_orders(orders, () => { expect run_command(ship) == CommandResult { stdout: table } })
}

test "per_pallet gives up crossed seams, but a remainder of M keeps them" with scenarios {
  orders = """
    order,customer,carton,quantity,per_pallet
    B-4,Nordmarkt,Tinned soup,100,48
    B-5,Nordmarkt,Tinned soup,93,48

    """
  table = """
    Order  Pallets  Customer   Carton       Cartons  Layers   Pattern              Seams            Limited by
    B-4    1-2      Nordmarkt  Tinned soup       48  6 x 8    rows                 not interlocked  requested count
    B-4    3        Nordmarkt  Tinned soup        4  1 x 4    rows                 single layer     requested count
    B-5    1        Nordmarkt  Tinned soup       48  6 x 8    rows                 not interlocked  requested count
    B-5    2        Nordmarkt  Tinned soup       45  6 x 8/7  rows / split blocks  interlocked      height
    Pallets: 5. Cartons: 193. Left off: 0.

    """
  with_orders(orders, () => { expect run_command(ship) == CommandResult { stdout: table } })
}

test "rows with the same per_pallet are added together" with scenarios {
  orders = """
    order,customer,carton,quantity,per_pallet
    B-6,Harbor Foods,Tinned soup,70,50
    B-7,Harbor Foods,Tinned soup,10,40
    B-6,Harbor Foods,Cereal,3,1
    B-6,Harbor Foods,tinned SOUP,31,50

    """
  table = """
    Order  Pallets  Customer      Carton       Cartons  Layers  Pattern       Seams         Limited by
    B-6    1-2      Harbor Foods  Tinned soup       50  5 x 10  split blocks  interlocked   requested count
    B-6    3        Harbor Foods  Tinned soup        1  1 x 1   split blocks  single layer  requested count
    B-6    4-6      Harbor Foods  Cereal             1  1 x 1   split blocks  single layer  requested count
    B-7    1        Harbor Foods  Tinned soup       10  1 x 10  split blocks  single layer  requested count
    Pallets: 7. Cartons: 114. Left off: 0.

    """
  with_orders(orders, () => { expect run_command(ship) == CommandResult { stdout: table } })
}

test "--max-cartons is used where it's less than per_pallet" with scenarios {
  orders = """
    order,customer,carton,quantity,per_pallet
    B-8,Nordmarkt,Tinned soup,50,32
    B-8,Nordmarkt,Olive oil,50,12

    """
  table = """
    Order  Pallets  Customer   Carton       Cartons  Layers       Pattern              Seams         Limited by
    B-8    1-2      Nordmarkt  Tinned soup       24  3 x 8/7 + 1  rows / split blocks  interlocked   requested count
    B-8    3        Nordmarkt  Tinned soup        2  1 x 2        rows                 single layer  requested count
    B-8    4-7      Nordmarkt  Olive oil         12  1 x 12       pinwheel             single layer  requested count
    B-8    8        Nordmarkt  Olive oil          2  1 x 2        pinwheel             single layer  requested count
    Pallets: 8. Cartons: 100. Left off: 0.

    """
  with_orders(orders, () => {
    expect run_command("{ship} --max-cartons 24") == CommandResult { stdout: table }
  })
}

test "small, weak cartons may meet a per_pallet that's above the most found" with scenarios {
  table = """
    Order  Pallets  Customer  Carton  Cartons  Layers      Pattern          Seams               Limited by
    D-1    1-2      Square    Putty        92  1 x 86 + 6  pinwheel / rows  partly interlocked  requested count
    D-1    3        Square    Putty         6  1 x 6       pinwheel         single layer        requested count
    D-2    1        Square    Putty        86  1 x 86      pinwheel         single layer        carton strength
    D-2    2        Square    Putty         6  1 x 6       pinwheel         single layer        requested count
    Pallets: 5. Cartons: 282. Left off: 0.

    """
  with_lists(putty, square, () => {
    write_file("orders.csv", per_pallet_header + "D-1,Square,Putty,190,92\nD-2,Square,Putty,92,\n")
    expect run_command(ship) == CommandResult { stdout: table }
  })
}

test "a per_pallet that's out of range, or unlike an earlier row's, is a mistake" with scenarios {
  (rows, message) = each(
    ("B-10,Nordmarkt,Tinned soup,80,0\n", "line 2: per_pallet: must be from 1 to 100000"),
    (
      "B-9,Nordmarkt,Tinned soup,80,40\nB-9,Nordmarkt,Cereal,16,8\nB-9,Nordmarkt,Tinned soup,32,32\n",
      "line 4: per_pallet: must be 40, as on this order's first row of Tinned soup",
    ),
    (
      "B-9,Nordmarkt,Tinned soup,80,\nB-9,Nordmarkt,Tinned soup,40,40\n",
      "line 3: per_pallet: must be blank, as on this order's first row of Tinned soup",
    ),
  )
  with_orders(per_pallet_header + rows, () => { expect_mistake(ship, "orders.csv: {message}") })
}

test "a slip in per_pallet's heading is a mistake" with scenarios {
  heading = each("per pallet", "per-pallet", "per_pallet\u{a0}", "Cartons per pallet")
  with_orders("order,customer,carton,quantity,{heading}\nC-7,Nordmarkt,Tinned soup,80,40\n", () => {
    expect_mistake(
      ship,
      "orders.csv: line 1: column 5's heading is like per_pallet, "
        + "but isn't read. Retype it as per_pallet, or remove the column",
    )
  })
}

fn no_room(line: Int, found: Int, carton: Str, limit: Str) -> Text {
  "orders.csv: line {line}: per_pallet: "
    + "room was found for only {found} of {carton} on a pallet, limited by {limit}"
}

test "a per_pallet that doesn't fit is a mistake, which names the true limit" with scenarios {
  (row, message) = each(
    ("C-3,Nordmarkt,Tinned soup,120,60", no_room(2, 48, "Tinned soup", "height")),
    ("C-1,Nordmarkt,Tinned soup,100,49", no_room(2, 48, "Tinned soup", "height")),
    ("C-1,Nordmarkt,Cereal,33,100000", no_room(2, 16, "Cereal", "height")),
    ("C-3,Harbor Foods,Tinned soup,60,60", no_room(2, 56, "Tinned soup", "weight")),
    ("C-3,Harbor Foods,Cereal,60,30", no_room(2, 21, "Cereal", "carton strength")),
  )
  with_orders(per_pallet_header + row, () => { expect_mistake(ship, message) })
}

test "a higher per_pallet may find room for fewer than a lower one gets" with scenarios {
  with_lists(putty, square, () => {
    write_file("orders.csv", per_pallet_header + "D-1,Square,Putty,202,101\n")
    expect_mistake(ship, no_room(2, 86, "Putty", "carton strength"))
  })
}

test "of several that don't fit, the one whose first row is earliest is given" with scenarios {
  orders = """
    order,customer,carton,quantity,per_pallet
    C-4,Nordmarkt,Cereal,32,16
    C-5,Nordmarkt,Tinned soup,30,60
    C-4,Nordmarkt,Tinned soup,100,49
    C-5,Nordmarkt,Tinned soup,19,60

    """
  with_orders(orders, () => {
    expect_mistake(ship, no_room(3, 48, "Tinned soup", "height"))
  })
}

test "any other mistake comes before a per_pallet that doesn't fit" with scenarios {
  rows = "C-3,Nordmarkt,Tinned soup,120,60\nC-3,Nordmarkt,Tinned soap,5,\n"
  with_orders(per_pallet_header + rows, () => {
    expect_mistake(ship, "orders.csv: line 3: there's no carton called Tinned soap")
  })
}

test "per_pallet needn't fit if the quantity does, or the carton is left off" with scenarios {
  orders = """
    order,customer,carton,quantity,per_pallet
    C-6,Nordmarkt,Tinned soup,48,60
    C-6,Nordmarkt,Floor lamp,70,60

    """
  table = """
    Order  Pallets  Customer   Carton       Cartons  Layers  Pattern  Seams            Limited by
    C-6    1        Nordmarkt  Tinned soup       48  6 x 8   rows     not interlocked  requested count
    C-6    -        Nordmarkt  Floor lamp         0  -       -        -                too large for the pallet
    Pallets: 1. Cartons: 48. Left off: 70.

    """
  with_orders(orders, () => {
    expect run_command(ship) == CommandResult {
      exit_code: 4,
      stdout: table,
      stderr: "pallet-sheets: left off 70 of the cartons that were ordered\n",
    }
  })
}

test "per_pallet needn't fit if --max-cartons does" with scenarios {
  orders = """
    order,customer,carton,quantity,Per_Pallet,price per pallet
    JAN-17,Nordmarkt,Tinned soup,120,60,310

    """
  table = """
    Order   Pallets  Customer   Carton       Cartons  Layers       Pattern              Seams            Limited by
    JAN-17  1-2      Nordmarkt  Tinned soup       48  6 x 8        rows                 not interlocked  requested count
    JAN-17  3        Nordmarkt  Tinned soup       24  3 x 8/7 + 1  rows / split blocks  interlocked      requested count
    Pallets: 3. Cartons: 120. Left off: 0.

    """
  with_orders(orders, () => {
    expect_mistake("{ship} --max-cartons 49", no_room(2, 48, "Tinned soup", "height"))
    expect run_command("{ship} --max-cartons 48") == CommandResult { stdout: table }
  })
}
