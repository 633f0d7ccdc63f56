// What's in the files of a run with --orders.
import csv
import server/scenarios { read_file, run_command, write_file }
import ../main { ship, with_orders }
import ../sample_lists { carton_header, cereal, lamp, mixed_order, soup }

test "writes a row for every pallet, though a carton is left off" with scenarios {
  with_orders(mixed_order, () => {
    expect run_command(ship).exit_code == 4
    table = read_file("out/pallets.csv") else panic("there's no table")
    expect table.starts_with("\u{feff}")
    expect csv.rows(table, ',').map(row => row.join("|")) == [
      "order|pallet|customer|carton|cartons|seams|height_mm|cargo_kg|folder",
      "'007|1|Nordmarkt|Tinned soup|45|interlocked|1464|562.5|orders/007/1-2",
      "'007|2|Nordmarkt|Tinned soup|45|interlocked|1464|562.5|orders/007/1-2",
      "'007|3|Nordmarkt|Tinned soup|10|partly interlocked|584|125|orders/007/3",
      "'007|4|Nordmarkt|Cereal|4|single layer|454|16.8|orders/007/4",
    ]
    expect read_file("out/orders/007/1-2/placements.csv")?.lines().size == 1 + 45
    expect read_file("out/orders/007/3/placements.csv")?.lines().size == 1 + 10
  })
}

test "a sheet and its diagrams name their pallets, out of the whole order's" with scenarios {
  with_orders(mixed_order, () => {
    expect run_command(ship).exit_code == 4
    for name in ["sheet.html", "layer-01.svg", "layer-02.svg"] {
      expect read_file("out/orders/007/1-2/{name}") is some(full)
        and full.contains(">Order 007, pallets 1-2 of 4<")
      expect read_file("out/orders/007/3/{name}") is some(short)
        and short.contains(">Order 007, pallet 3 of 4<")
        and short.contains(">Tinned soup for Nordmarkt<")
    }
  })
}

test "each pallet has a label, which asks for wrapping just when its sheet does" with scenarios {
  with_orders(mixed_order + "B&B,Nordmarkt,Cereal,16\nC,Nordmarkt,Floor lamp,1\n", () => {
    expect run_command(ship).exit_code == 4
    page = read_file("out/orders/007/labels.html") else panic("there are no labels")
    labels = page.split_text("<section class='label'>").list()[1..]
    expect labels.map(label => label.contains("Wrap or strap")) == [false, false, true, false]
    for at, label in labels { expect label.contains("<h1>Pallet {at + 1} of 4</h1>") }
    for fact in ["007", "Nordmarkt", "Tinned soup", "10", "584 mm", "125 kg"] {
      expect labels[2].contains("<td>{fact}</td>")
    }

    expect read_file("out/orders/B&B/labels.html") is some(columns)
      and columns.contains("<td>B&amp;B</td>")
      and columns.contains("Wrap or strap")
    expect read_file("out/orders/C/labels.html") is none
  })
}

test "a packing list has what ships, and warns of what's left off" with scenarios {
  with_orders(mixed_order + "C,Harbor Foods,Crane,1\n", () => {
    write_file("cartons.csv", carton_header + soup + cereal + lamp + "Crane,400,300,9000,1,1\n")
    expect run_command(ship).exit_code == 4
    list = read_file("out/orders/007/packing-list.html") else panic("there's no packing list")
    for part in [
      "<h2>Nordmarkt</h2>",
      "<td>Tinned soup</td><td>100</td><td>1-3</td>",
      "<td>Cereal</td><td>4</td><td>4</td>",
      "<th>Pallets</th><td>4</td>",
      "<th>Cartons</th><td>104</td>",
      "<td>1266.8 kg</td>",
      "Left off: 4 of Floor lamp, too large for the pallet.",
    ] {
      expect list.contains(part)
    }

    expect read_file("out/orders/C/packing-list.html") is some(empty)
      and empty.contains("Left off: 1 of Crane, too tall.")
      and empty.contains("<td>0 kg</td>")
  })
}
