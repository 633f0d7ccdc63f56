// Runs with --max-cartons, and without --orders.
import server/scenarios
import ../main { expect_table }
import ../sample_lists { cereal, euro, lamp, nordmarkt, soup, towels }

test "a short pallet isn't cut shorter to cross its seams" with scenarios {
  expect_table(
    cereal,
    nordmarkt,
    "--max-cartons 12",
    """
      Customer   Carton  Cartons  Layers  Pattern  Seams            Limited by
      Nordmarkt  Cereal       12  3 x 4   rows     not interlocked  requested count

      """,
  )

  expect_table(
    cereal,
    nordmarkt,
    "--max-cartons 13",
    """
      Customer   Carton  Cartons  Layers     Pattern  Seams            Limited by
      Nordmarkt  Cereal       13  3 x 4 + 1  rows     not interlocked  requested count

      """,
  )

  expect_table(
    towels,
    euro,
    "--max-cartons 15",
    """
      Customer  Carton  Cartons  Layers     Pattern  Seams            Limited by
      Euro      Towels       15  3 x 4 + 3  rows     not interlocked  requested count

      """,
  )
}

test "a short pallet is interlocked if that leaves no carton behind" with scenarios {
  expect_table(
    cereal,
    nordmarkt,
    "--max-cartons 11",
    """
      Customer   Carton  Cartons  Layers     Pattern       Seams        Limited by
      Nordmarkt  Cereal       11  3 x 3 + 2  split blocks  interlocked  requested count

      """,
  )
}

test "--max-cartons may fill the pallet exactly" with scenarios {
  expect_table(
    cereal + lamp,
    nordmarkt,
    "--max-cartons 16",
    """
      Customer   Carton      Cartons  Layers  Pattern  Seams            Limited by
      Nordmarkt  Cereal           16  4 x 4   rows     not interlocked  requested count
      Nordmarkt  Floor lamp        0  -       -        -                too large for the pallet

      """,
  )
}

test "a --max-cartons above what the pallet takes may still give up cartons for seams"
    with scenarios {
  expect_table(
    towels,
    euro,
    "--max-cartons 15 --interlock-cost 25",
    """
      Customer  Carton  Cartons  Layers  Pattern       Seams        Limited by
      Euro      Towels       12  4 x 3   split blocks  interlocked  height

      """,
  )

  expect_table(
    soup + cereal,
    nordmarkt,
    "--max-cartons 46",
    """
      Customer   Carton       Cartons  Layers   Pattern              Seams            Limited by
      Nordmarkt  Tinned soup       45  6 x 8/7  rows / split blocks  interlocked      height
      Nordmarkt  Cereal            16  4 x 4    rows                 not interlocked  height

      """,
  )
}
