// Runs without --orders, which stack every carton for every customer.
import server/scenarios { CommandResult, read_file, run_command }
import ../main { expect_table, stack_all, with_lists, with_tool }
import ../sample_lists { cereal, euro, harbor, lamp, nordmarkt, oil, sakura, soup, tea, wine }

test "prints the cartons per pallet" with scenarios {
  with_tool(() => {
    table = """
      Customer  Carton  Cartons  Layers     Pattern   Seams               Limited by
      Ann       Box           6  1 x 4 + 2  pinwheel  partly interlocked  weight
      Ann       Mast          0  -          -         -                   too tall

      """
    expect run_command(stack_all) == CommandResult { stdout: table }
    expect run_command("{stack_all} --max-cartons {Int.max_value()}").stdout == table
    expect run_command("{stack_all} --max-cartons 4").stdout
      .contains("4  1 x 4   pinwheel  single layer  requested count")
  })
}

test "every carton gets a row for every customer, in the order of the lists" with scenarios {
  expect_table(
    soup + cereal + oil + tea + lamp,
    nordmarkt + harbor + sakura,
    "",
    """
      Customer      Carton       Cartons  Layers       Pattern              Seams               Limited by
      Nordmarkt     Tinned soup       45  6 x 8/7      rows / split blocks  interlocked         height
      Nordmarkt     Cereal            16  4 x 4        rows                 not interlocked     height
      Nordmarkt     Olive oil         60  5 x 12       pinwheel             interlocked         height
      Nordmarkt     Tea              189  9 x 21       split blocks         partly interlocked  height
      Nordmarkt     Floor lamp         0  -            -                    -                   too large for the pallet
      Harbor Foods  Tinned soup       56  5 x 10 + 6   split blocks         interlocked         weight
      Harbor Foods  Cereal            21  4 x 5 + 1    split blocks         interlocked         carton strength
      Harbor Foods  Olive oil         62  3 x 16 + 14  split blocks         interlocked         weight
      Harbor Foods  Tea              352  11 x 32      split blocks         partly interlocked  height
      Harbor Foods  Floor lamp        28  7 x 4        rows                 not interlocked     height
      Sakura        Tinned soup       40  4 x 9 + 4    pinwheel             partly interlocked  weight
      Sakura        Cereal            16  4 x 4        pinwheel             interlocked         height
      Sakura        Olive oil         44  2 x 16 + 12  pinwheel             interlocked         weight
      Sakura        Tea              224  8 x 28       pinwheel             partly interlocked  height
      Sakura        Floor lamp         0  -            -                    -                   too large for the pallet

      """,
  )
}

test "writes the table and each placement list" with scenarios {
  with_tool(() => {
    expect run_command(stack_all).exit_code == 0
    expect read_file("out/cartons-per-pallet.csv")
      == "\u{feff}"
        + "customer,carton,cartons_per_pallet,limited_by,layers,cartons_per_layer,pattern,seams,"
        + "crossing_percent,most_found,height_mm,cargo_kg,folder\r\n"
        + `"Ann","Box","6","weight","2","1 x 4 + 2","pinwheel","partly interlocked",`
        + `"100","6","1150","60","sheets/Ann/Box"`
        + "\r\n"
        + "Ann,Mast,0,too tall,,,,,,,,,\r\n"
    expect read_file("out/sheets/Ann/Box/placements.csv") == """
      step,layer,x_mm,y_mm,z_mm,size_x_mm,size_y_mm,size_z_mm,rotation_deg,support_percent,load_kg
      1,1,0,400,0,400,600,500,90,100,6.667
      2,1,400,600,0,600,400,500,0,100,3.334
      3,1,0,0,0,600,400,500,0,100,3.334
      4,1,600,0,0,400,600,500,90,100,6.667
      5,2,0,600,500,600,400,500,0,100,0
      6,2,400,0,500,600,400,500,0,100,0

      """
    expect read_file("out/sheets/Ann/Mast/placements.csv") is none
  })
}

test "a carton that can't go on gets the first reason that's true" with scenarios {
  expect_table(
    """
      Crane,1300,900,1457,91,0
      Safe,1300,900,1456,90.001,0
      Beam,1201,800,1456,90,0
      Crate,1200,800,1456,90,0

      """,
    "Light,1200,800,144,1600,0,80,90\n",
    "",
    """
      Customer  Carton  Cartons  Layers  Pattern  Seams         Limited by
      Light     Crane         0  -       -        -             too tall
      Light     Safe          0  -       -        -             too heavy
      Light     Beam          0  -       -        -             too large for the pallet
      Light     Crate         1  1 x 1   rows     single layer  height

      """,
  )
}

test "overhang is used only if there's enough of it, and enough support" with scenarios {
  expect_table(
    "Hats,410,410,300,2,50\n",
    """
      Fifteen,1200,800,144,1600,15,93,
      Fourteen,1200,800,144,1600,14,93,
      Firm,1200,800,144,1600,15,94,

      """,
    "",
    """
      Customer  Carton  Cartons  Layers  Pattern  Seams            Limited by
      Fifteen   Hats         24  4 x 6   rows     not interlocked  height
      Fourteen  Hats         16  4 x 4   rows     not interlocked  height
      Firm      Hats         16  4 x 4   rows     not interlocked  height

      """,
  )
}

test "a stack that's interlocked at any cost may be limited by support" with scenarios {
  expect_table(
    "Quilts,580,370,300,5,200\n",
    "Strict,1200,800,144,1600,0,100,\n",
    "--interlock-cost 100",
    """
      Customer  Carton  Cartons  Layers   Pattern  Seams        Limited by
      Strict    Quilts        7  2 x 4/3  rows     interlocked  support

      """,
  )
}

test "a stack that stands as separate towers is only partly interlocked" with scenarios {
  expect_table(
    wine + "Napkins,400,200,300,3,60\n" + soup,
    euro,
    "",
    """
      Customer  Carton       Cartons  Layers   Pattern              Seams               Limited by
      Euro      Wine              72  8 x 9    split blocks         partly interlocked  height
      Euro      Napkins           60  5 x 12   split blocks         partly interlocked  height
      Euro      Tinned soup       53  7 x 8/7  rows / split blocks  interlocked         height

      """,
  )

  expect_table(
    "Pillows,590,290,410,6,60\n",
    euro,
    "",
    """
      Customer  Carton   Cartons  Layers  Pattern       Seams               Limited by
      Euro      Pillows       16  4 x 4   split blocks  partly interlocked  height

      """,
  )
}

test "a partial top makes towers, and the loose cartons around them don't" with scenarios {
  expect_table(
    soup,
    "Nine,1200,800,144,1800,0,80,112.5\nTen,1200,800,144,1800,0,80,125\n",
    "",
    """
      Customer  Carton       Cartons  Layers     Pattern              Seams               Limited by
      Nine      Tinned soup        9  1 x 8 + 1  rows / split blocks  interlocked         weight
      Ten       Tinned soup       10  1 x 8 + 2  rows / pinwheel      partly interlocked  weight

      """,
  )
}

test "the files of a partly interlocked stack say so, and ask for wrapping" with scenarios {
  with_lists(wine, euro, () => {
    expect run_command(stack_all).exit_code == 0
    expect read_file("out/cartons-per-pallet.csv") is some(table)
      and table.contains(",split blocks,partly interlocked,")
    sheet = read_file("out/sheets/Euro/Wine/sheet.html") else panic("there's no sheet")
    expect sheet.contains("<td>split blocks, partly interlocked</td>")
    expect sheet.contains(
      "This stack stands as 3 separate towers, so it needs wrapping or strapping."
    )
  })
}
