// These tests run the real main on a simulated machine.
import server/scenarios { CommandResult, run_command, write_file }

const carton_header = "name,length_mm,width_mm,height_mm,weight_kg,max_load_kg\n"
const carton_list = carton_header + "Box,600,400,500,10,100\nMast,200,200,3000,5,0\n"
const customer_list = """
  name,pallet_length_mm,pallet_width_mm,pallet_height_mm,max_height_mm,overhang_mm,min_support_percent,max_cargo_kg
  Ann,1000,1000,150,1200,0,90,60
  """

fn with_tool(scene: fn()) {
  scenarios.run(
    main,
    autostart: false,
    files: [("cartons.csv", carton_list), ("customers.csv", customer_list)],
    scene,
  )
}

test "prints the cartons per pallet" with scenarios {
  with_tool(() => {
    table = """
      Customer  Carton  Cartons  Layers     Pattern                  Seams        Limited by
      Ann       Box           6  1 x 4 + 2  pinwheel / split blocks  interlocked  weight
      Ann       Mast          0  -          -                        -            too tall

      """
    expect run_command("cartons.csv customers.csv") == CommandResult { stdout: table }
    expect run_command("cartons.csv customers.csv --max-cartons {Int.max_value()}").stdout == table
    expect run_command("cartons.csv customers.csv --max-cartons 4").stdout
      .contains("4  1 x 4   pinwheel  single layer  --max-cartons")
  })
}

test "each kind of failure has its exit code" with scenarios {
  with_tool(() => {
    write_file("bad.csv", carton_header + "Box,0,400,500,10,100\n")
    expect run_command("bad.csv customers.csv") == CommandResult {
      exit_code: 1,
      stderr: "pallet-sheets: bad.csv: line 2: length_mm: must be from 1 to 100000\n",
    }

    expect run_command("cartons.csv x")
      == CommandResult { exit_code: 2, stderr: "pallet-sheets: \"x\": no such file or folder\n" }
    expect run_command("cartons.csv customers.csv --max-cartons 0").exit_code == 2
    expect run_command("cartons.csv customers.csv --interlock-cost 101").exit_code == 2
  })
}
