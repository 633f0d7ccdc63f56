// pallet-sheets CARTONS CUSTOMERS OUT
import cli
import error
import io
import system
import ./catalog
import ./goods_lists
import ./lists
import ./order_list
import ./output
import ./planner { Count, Percent, Wishes }
import ./proportions
import ./shipments
import ./tables

// Works out how to stack each carton on each customer's pallet.
data Options {
  cartons: cli.File,    // a CSV file of cartons
  customers: cli.File,  // a CSV file of customers' pallets and limits
  out: cli.File,        // the folder to write, which replaces that of an earlier run
  // the share of cartons to give up for crossed seams
  interlock_cost: Percent = planner.default_interlock_cost,
  max_cartons: Count?,  // put no more than this on a pallet, as for the end of an order
  orders: cli.File?,    // a CSV file of orders, to split into numbered pallets
}

Options is cli.Cli {
  cartons as "CARTONS",
  customers as "CUSTOMERS",
  out as "OUT",
  interlock_cost as "--interlock-cost PERCENT",
  max_cartons as "--max-cartons N",
  orders as "--orders FILE"
}

// Each holds the message for the user.
type Failure = bad_list(Text) | read_failed(Text) | write_failed(Text) | left_off(Text)

fn mistake_in(file: cli.File, mistake: lists.Mistake) -> Failure {
  :bad_list("{file.text()}: line {mistake.line}: {mistake.message}")
}

fn read_list<T: Owned>(file: cli.File, parse: fn(Str) -> T fails lists.Mistake) -> T {
  text = io.read_text(file.path()) catch e { fail Failure.read_failed("{e}") }
  parse(text) catch e { fail mistake_in(file, e) }
}

fn run(options: Options) {
  cartons = read_list(options.cartons, text => goods_lists.read_cartons(text))
  customers = read_list(options.customers, text => goods_lists.read_customers(text))
  proportions.check_proportions(cartons, customers) catch e { fail mistake_in(options.cartons, e) }
  wishes = Wishes { interlock_cost: options.interlock_cost, max_cartons: options.max_cartons }
  if options.orders is some(file) {
    orders = read_list(file, text => order_list.read_orders(text, cartons, customers))
    all = shipments.plan_all(orders, wishes) catch e { fail mistake_in(file, e) }
    publish(options.out, tables.order_overview(all), add => output.add_orders(all, add))
    left_off = shipments.count_left_off(all)
    if left_off > 0 {
      fail Failure.left_off("left off {left_off} of the cartons that were ordered")
    }
  } else {
    all = catalog.plan_all(customers, cartons, wishes)
    publish(options.out, tables.overview(all), add => output.add_catalog(all, add))
  }
}

// Writes the folder, and then prints the table.
fn publish(out: cli.File, table: Str, fill: fn(fn(Str, Str) fails error.Error) fails error.Error) {
  output.save(out.path(), fill) catch e {
    fail Failure.write_failed(match e {
      output.NotOurs(found) => "{out.text()} holds {found.name}, "
        + "which this program didn't write. Move it, or choose another folder"
      io.Error(reason) => "{reason}"
      error.Error(reason) => "can't write {out.text()}: {reason}"
    })
  }

  io.with_stdout(print => print(table)) catch e {
    fail Failure.write_failed("the table is incomplete: {e.text()}")
  }
}

fn report_error(exit_code: u8, message: Str) -> u8 {
  io.report(exit_code, "pallet-sheets: {system.unquoted_line(message)}")
}

fn main() -> u8 {
  options = cli.read<Options>("pallet-sheets", reject_repeats: true) catch e {
    return cli.report(e)
  }

  run(options) catch failure {
    return match failure {
      :bad_list(message) => report_error(1, message)
      :read_failed(message) => report_error(2, message)
      :write_failed(message) => report_error(3, message)
      :left_off(message) => report_error(4, message)
    }
  }

  0
}
