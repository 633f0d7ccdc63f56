// Runs with --orders: how they're split into pallets, and the mistakes that stop them.
import server/scenarios { CommandResult, run_command }
import ../main { expect_mistake, ship, with_orders }
import ../sample_lists { order_header }

test "an order is split into numbered pallets" with scenarios {
  orders = """
    order,customer,carton,quantity
    A-17,Nordmarkt,Tinned soup,100
    A-17,Nordmarkt,Cereal,32

    """
  table = """
    Order  Pallets  Customer   Carton       Cartons  Layers     Pattern              Seams               Limited by
    A-17   1-2      Nordmarkt  Tinned soup       45  6 x 8/7    rows / split blocks  interlocked         height
    A-17   3        Nordmarkt  Tinned soup       10  1 x 8 + 2  rows / pinwheel      partly interlocked  requested count
    A-17   4-5      Nordmarkt  Cereal            16  4 x 4      rows                 not interlocked     height
    Pallets: 5. Cartons: 132. Left off: 0.

    """
  with_orders(orders, () => { expect run_command(ship) == CommandResult { stdout: table } })
}

test "rows are added together, and orders go by their first rows" with scenarios {
  orders = """
    quantity,carton,note,order,customer
    10,CEREAL,by Friday,B-2,harbor foods
    16,Cereal,,A-1,Nordmarkt
    57,Tinned soup,,B-2,Harbor Foods
    15,Cereal,,B-2,Harbor Foods
    1,Tinned soup,,A-1,Nordmarkt

    """
  table = """
    Order  Pallets  Customer      Carton       Cartons  Layers      Pattern       Seams            Limited by
    B-2    1        Harbor Foods  Cereal            21  4 x 5 + 1   split blocks  interlocked      carton strength
    B-2    2        Harbor Foods  Cereal             4  1 x 4       split blocks  single layer     requested count
    B-2    3        Harbor Foods  Tinned soup       56  5 x 10 + 6  split blocks  interlocked      weight
    B-2    4        Harbor Foods  Tinned soup        1  1 x 1       split blocks  single layer     requested count
    A-1    1        Nordmarkt     Cereal            16  4 x 4       rows          not interlocked  height
    A-1    2        Nordmarkt     Tinned soup        1  1 x 1       rows          single layer     requested count
    Pallets: 6. Cartons: 99. Left off: 0.

    """
  with_orders(orders, () => { expect run_command(ship) == CommandResult { stdout: table } })
}

test "a remainder joins the last full pallet if only crossed seams are lost" with scenarios {
  orders = """
    order,customer,carton,quantity
    Q45,Nordmarkt,Tinned soup,45
    Q46,Nordmarkt,Tinned soup,46
    Q48,Nordmarkt,Tinned soup,48
    Q49,Nordmarkt,Tinned soup,49
    Q138,Nordmarkt,Tinned soup,138
    Q139,Nordmarkt,Tinned soup,139

    """
  table = """
    Order  Pallets  Customer   Carton       Cartons  Layers     Pattern              Seams            Limited by
    Q45    1        Nordmarkt  Tinned soup       45  6 x 8/7    rows / split blocks  interlocked      height
    Q46    1        Nordmarkt  Tinned soup       46  5 x 8 + 6  rows                 not interlocked  requested count
    Q48    1        Nordmarkt  Tinned soup       48  6 x 8      rows                 not interlocked  requested count
    Q49    1        Nordmarkt  Tinned soup       45  6 x 8/7    rows / split blocks  interlocked      height
    Q49    2        Nordmarkt  Tinned soup        4  1 x 4      rows                 single layer     requested count
    Q138   1-2      Nordmarkt  Tinned soup       45  6 x 8/7    rows / split blocks  interlocked      height
    Q138   3        Nordmarkt  Tinned soup       48  6 x 8      rows                 not interlocked  requested count
    Q139   1-3      Nordmarkt  Tinned soup       45  6 x 8/7    rows / split blocks  interlocked      height
    Q139   4        Nordmarkt  Tinned soup        4  1 x 4      rows                 single layer     requested count
    Pallets: 12. Cartons: 465. Left off: 0.

    """
  with_orders(orders, () => { expect run_command(ship) == CommandResult { stdout: table } })
}

test "a remainder doesn't join past --max-cartons" with scenarios {
  orders = """
    order,customer,carton,quantity
    Q91,Nordmarkt,Tinned soup,91
    Q92,Nordmarkt,Tinned soup,92
    Q33,Nordmarkt,Cereal,33

    """
  table = """
    Order  Pallets  Customer   Carton       Cartons  Layers     Pattern              Seams            Limited by
    Q91    1        Nordmarkt  Tinned soup       45  6 x 8/7    rows / split blocks  interlocked      height
    Q91    2        Nordmarkt  Tinned soup       46  5 x 8 + 6  rows                 not interlocked  requested count
    Q92    1-2      Nordmarkt  Tinned soup       45  6 x 8/7    rows / split blocks  interlocked      height
    Q92    3        Nordmarkt  Tinned soup        2  1 x 2      rows                 single layer     requested count
    Q33    1-2      Nordmarkt  Cereal            16  4 x 4      rows                 not interlocked  height
    Q33    3        Nordmarkt  Cereal             1  1 x 1      rows                 single layer     requested count
    Pallets: 8. Cartons: 216. Left off: 0.

    """
  with_orders(orders, () => {
    expect run_command("{ship} --max-cartons 46") == CommandResult { stdout: table }
  })
}

test "the largest quantity is split by --max-cartons" with scenarios {
  orders = """
    order,customer,carton,quantity
    C-3,Nordmarkt,Tinned soup,100000
    C-3,Nordmarkt,Cereal,33

    """
  table = """
    Order  Pallets    Customer   Carton       Cartons  Layers       Pattern              Seams            Limited by
    C-3    1-3125     Nordmarkt  Tinned soup       32  4 x 8/7 + 2  rows / split blocks  interlocked      requested count
    C-3    3126-3127  Nordmarkt  Cereal            16  4 x 4        rows                 not interlocked  height
    C-3    3128       Nordmarkt  Cereal             1  1 x 1        rows                 single layer     requested count
    Pallets: 3128. Cartons: 100033. Left off: 0.

    """
  with_orders(orders, () => {
    expect run_command("{ship} --interlock-cost 0 --max-cartons 32")
      == CommandResult { stdout: table }
  })
}

test "a carton that can't go on its pallet is left off" with scenarios {
  orders = """
    order,customer,carton,quantity
    A-17,Nordmarkt,Tinned soup,100
    A-17,Nordmarkt,Floor lamp,4
    A-17,Nordmarkt,Cereal,4
    A-18,Nordmarkt,Floor lamp,2

    """
  table = """
    Order  Pallets  Customer   Carton       Cartons  Layers     Pattern              Seams               Limited by
    A-17   1-2      Nordmarkt  Tinned soup       45  6 x 8/7    rows / split blocks  interlocked         height
    A-17   3        Nordmarkt  Tinned soup       10  1 x 8 + 2  rows / pinwheel      partly interlocked  requested count
    A-17   -        Nordmarkt  Floor lamp         0  -          -                    -                   too large for the pallet
    A-17   4        Nordmarkt  Cereal             4  1 x 4      rows                 single layer        requested count
    A-18   -        Nordmarkt  Floor lamp         0  -          -                    -                   too large for the pallet
    Pallets: 4. Cartons: 104. Left off: 6.

    """
  with_orders(orders, () => {
    expect run_command(ship) == CommandResult {
      exit_code: 4,
      stdout: table,
      stderr: "pallet-sheets: left off 6 of the cartons that were ordered\n",
    }
  })
}

test "an unknown carton is a mistake, and so is a second customer" with scenarios {
  (rows, message) = each(
    ("A-17,Nordmarkt,Tinned soap,5\n", "line 3: there's no carton called Tinned soap"),
    (
      "A-18,Harbor Foods,Cereal,5\nA-17,Harbor Foods,Cereal,5\n",
      "line 4: order A-17 is for Nordmarkt on line 2, so it can't be for Harbor Foods too",
    ),
  )
  with_orders(order_header + "A-17,Nordmarkt,Tinned soup,100\n" + rows, () => {
    expect_mistake(ship, "orders.csv: {message}")
  })
}

test "two orders can't differ only in case, though the very same name may repeat" with scenarios {
  rows = "D-3,Nordmarkt,Tinned soup,45\nD-3,Nordmarkt,Tinned soup,5\nd-3,Nordmarkt,Tinned soup,45\n"
  with_orders(order_header + rows, () => {
    expect_mistake(ship, "orders.csv: line 4: the order is too like the one on line 2")
  })
}
