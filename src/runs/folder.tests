// A run replaces the whole output folder, or else leaves it as it was.
import server/scenarios {
  CommandResult, check_all_or_nothing, check_concurrent, read_file, run_command, write_file,
}
import ../main { ship, stack_all, with_orders, with_tool }
import ../sample_lists { carton_header, mixed_order, order_header }

test "writes a diagram for each layer, and none is left from a taller stack" with scenarios {
  with_tool(() => {
    expect run_command(stack_all).exit_code == 0
    expect read_file("out/sheets/Ann/Box/layer-02.svg") is some(picture)
      and picture.contains("Layer 2 of 2")
    expect run_command("{stack_all} --max-cartons 4").exit_code == 0
    expect read_file("out/sheets/Ann/Box/layer-01.svg") is some(only)
      and only.contains("Box for Ann")
    expect read_file("out/sheets/Ann/Box/layer-02.svg") is none
  })
}

test "a new run leaves no list for a carton that no longer fits" with scenarios {
  with_tool(() => {
    expect run_command(stack_all).exit_code == 0
    write_file("cartons.csv", carton_header + "Box,600,400,5000,10,100\n")
    expect run_command(stack_all).exit_code == 0
    expect read_file("out/sheets/Ann/Box/placements.csv") is none
  })
}

test "orders and the table of cartons per pallet replace each other" with scenarios {
  with_tool(() => {
    write_file("orders.csv", order_header + "A,Ann,Box,1\n")
    expect run_command(stack_all).exit_code == 0
    expect run_command(ship).exit_code == 0
    expect read_file("out/cartons-per-pallet.csv") is none
    expect read_file("out/sheets/Ann/Box/sheet.html") is none
    expect run_command(stack_all).exit_code == 0
    expect read_file("out/pallets.csv") is none and read_file("out/orders/A/1/sheet.html") is none
  })
}

test "a file that someone else put in the folder is never removed" with scenarios {
  name = each("notes.txt", "sheets/Ann/Box/notes.txt")
  was_run_before = each(false, true)
  with_tool(() => {
    if was_run_before { expect run_command(stack_all).exit_code == 0 }

    write_file("out/{name}", "mine")
    expect run_command(stack_all) == CommandResult {
      exit_code: 3,
      stderr: "pallet-sheets: out holds {name}, which this program didn't write. Move it, or choose another folder\n",
    }

    expect read_file("out/{name}") == "mine"
  })
}

test "someone's file among the orders stops the run, whatever was left off" with scenarios {
  with_orders(mixed_order, () => {
    write_file("out/orders/007/notes.txt", "mine")
    answer = run_command(ship)
    expect answer.exit_code == 3 and answer.stdout == ""
    expect read_file("out/orders/007/notes.txt") == "mine"
  })
}

test "whatever fails, the folder holds the old sheets or the new ones" with scenarios {
  with_tool(() => {
    expect run_command(stack_all).exit_code == 0
    check_all_or_nothing("{stack_all} --max-cartons 1")
  })
}

test "whatever fails, the folder holds the old orders or the new ones" with scenarios {
  with_tool(() => {
    write_file("orders.csv", order_header + "A,Ann,Box,2\n")
    expect run_command(ship).exit_code == 0
    check_all_or_nothing("{ship} --max-cartons 1")
  })
}

test "two runs at once act as if one ran after the other" with scenarios {
  was_run_before = each(false, true)
  with_tool(() => {
    if was_run_before { expect run_command(stack_all).exit_code == 0 }

    check_concurrent("{stack_all} --max-cartons 5", "{stack_all} --max-cartons 1", busy: ["busy"])
  })
}
