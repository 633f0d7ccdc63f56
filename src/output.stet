// Writes the output folder. It's replaced whole, so that a machine or a packer never finds a sheet
// from an earlier run beside the new ones.
import error
import file_trees
import io
import system
import ./catalog { Entry }
import ./diagram
import ./goods { Carton, Pallet }
import ./labels
import ./lists { Named }
import ./packing_list
import ./planner { Plan }
import ./sheet
import ./shipments { Shipment }
import ./tables

// Lists the files that a run wrote, which are the only ones that the next run may remove.
const manifest_name = ".written-files"

pub data NotOurs { name: Text }

// `fill` is given a function that adds a file, by its name and its text.
pub fn save(folder: Path, fill: fn(fn(Str, Str) fails error.Error) fails error.Error) {
  options = system.TreeOptions {
    max_total_bytes: Size.largest(),
    max_entries: Size.largest(),
    mode: 0o666,
    replace_target: true,
  }

  file_trees.save_tree_with(folder, options, tree => {
    var manifest = ""
    fill((name, text) => {
      tree.add_file(name, fill: write => write(text))
      manifest.add("{name}\n")
    })

    tree.add_file(manifest_name, fill: write => write(manifest))

    // This comes last, just before the swap, when no other run can be replacing the folder.
    check_is_ours(folder)
  })
}

pub fn add_catalog(all: [Entry], add: fn(Str, Str) fails error.Error) {
  add("cartons-per-pallet.csv", tables.summary(all))
  for entry in all {
    :planned(plan) = entry.outcome else continue
    for (name, text) in files_for(sheet_title(entry.carton, entry.customer), plan.value) {
      add("{entry.folder()}/{name}", text)
    }
  }
}

pub fn add_orders(all: [Shipment], add: fn(Str, Str) fails error.Error) {
  add("pallets.csv", tables.pallet_list(all))
  for shipment in all {
    add("{shipment.folder}/packing-list.html", packing_list.page(shipment).into_text())
    if shipment.pallet_count() > 0 {
      add("{shipment.folder}/labels.html", labels.page(shipment).into_text())
    }

    for item in shipment.items {
      title = sheet_title(item.carton, shipment.customer)
      for lot in item.lots {
        for (name, text) in files_for(title, lot.plan.value, shipment.order_line(lot)) {
          add("{shipment.folder_of(lot)}/{name}", text)
        }
      }
    }
  }
}

fn sheet_title(carton: Named<Carton>, customer: Named<Pallet>) -> Text {
  "{carton.name} for {customer.name}"
}

fn files_for(title: Str, plan: Plan, order_line: Text? = none) -> List<(Text, Text)> {
  var files: List<(Text, Text)> = [
    ("placements.csv", tables.placement_list(plan.stack)),
    ("sheet.html", sheet.page(title, plan, order_line).into_text()),
  ]
  layers = plan.stack.layers.size
  for level in 0..layers {
    number = (level + 1).zero_pad(max("{layers}".size, 2))
    files.push(("layer-{number}.svg", diagram.of_layer(plan.stack, level, title, order_line).xml()))
  }

  files
}

fn check_is_ours(folder: Path) {
  if not io.exists(folder) { return }

  entries = io.walk(folder, enter: _ => true)
  manifest = io.read_text("{folder}/{manifest_name}") catch io.Error { reason: :missing, .. } { "" }
  written = Set.of(manifest.lines())
  for entry in entries {
    is_ours = match entry.stat.kind {
      :folder => true
      :file => entry.name == manifest_name or written.has(entry.name)
      else => false
    }

    if not is_ours { fail NotOurs { name: entry.name } }
  }
}
