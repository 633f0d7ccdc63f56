// Names that a file system or a spreadsheet wouldn't take as they are.
import csv
import server/scenarios { read_file, run_command, write_file }
import ../main { ship, stack_all, with_orders, with_tool }
import ../sample_lists { carton_header, customer_header, order_header }

test "a name that's too long for a folder still gets its sheets" with scenarios {
  with_tool(() => {
    write_file("cartons.csv", "{carton_header}{"茶".repeat(86)},600,400,500,10,100\n")
    expect run_command(stack_all).exit_code == 0
    expect read_file("out/sheets/Ann/{"茶".repeat(85)}/sheet.html") is some(sheet)
      and sheet.contains("<h1>{"茶".repeat(86)} for Ann</h1>")
  })
}

test "the table gives the right folder for a name that looks like a formula" with scenarios {
  with_tool(() => {
    write_file("cartons.csv", carton_header + "\"Peas,-18C\",600,400,500,10,100\n")
    expect run_command(stack_all).exit_code == 0
    rows = csv.rows(read_file("out/cartons-per-pallet.csv") else "", ',')
    expect rows[1].last() is some(folder) and read_file("out/{folder}/placements.csv") is not none
  })
}

test "a name with a month isn't left to become a date, and only the tables mark it" with scenarios {
  rows = ["JAN-17", "17-Jan", "1-17", "A-17", "May", "Marmalade 12"].map(
    order => "{order},Sept 2,MAR12,1\n"
  )
  with_orders(order_header + rows.join(""), () => {
    write_file("cartons.csv", carton_header + "MAR12,400,300,220,12.5,140\n")
    write_file("customers.csv", customer_header + "Sept 2,1200,800,144,1600,0,80,\n")
    answer = run_command(ship)
    expect answer.exit_code == 0 and not answer.stdout.contains("'")
    pallets = csv.rows(read_file("out/pallets.csv") else "", ',')[1..]
    expect pallets.map(row => row[0])
      == ["'JAN-17", "'17-Jan", "'1-17", "A-17", "May", "Marmalade 12"]
    expect pallets[0].join("|")
      == "'JAN-17|1|'Sept 2|'MAR12|1|single layer|364|12.5|orders/JAN-17/1"
    expect read_file("out/orders/JAN-17/labels.html") is some(label)
      and label.contains("<td>JAN-17</td>")

    expect run_command(stack_all).exit_code == 0
    row = csv.rows(read_file("out/cartons-per-pallet.csv") else "", ',')[1]
    expect row[..3] == ["'Sept 2", "'MAR12", "45"] and row.last() == "sheets/Sept 2/MAR12"
  })
}
