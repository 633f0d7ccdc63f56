// Writes the output folder. It's replaced whole, so that a machine or a packer never finds a sheet
// from an earlier run beside the new ones.
import file_trees
import io
import system
import ./diagram
import ./jobs { Job }
import ./planner { Plan }
import ./sheet
import ./tables

// Lists the files that a run wrote, which are the only ones that the next run may remove.
const manifest_name = ".written-files"

pub data NotOurs { name: Text }

pub fn save(folder: Path, all: [Job]) {
  options = system.TreeOptions {
    max_total_bytes: Size.largest(),
    max_entries: Size.largest(),
    mode: 0o666,
    replace_target: true,
  }

  file_trees.save_tree_with(folder, options, tree => {
    var manifest = ""
    add(edit tree, edit manifest, "cartons-per-pallet.csv", tables.summary(all))
    for job in all {
      :planned(plan) = job.outcome else continue
      for (name, text) in files_for(job, plan) {
        add(edit tree, edit manifest, "{job.folder()}/{name}", text)
      }
    }

    tree.add_file(manifest_name, fill: write => write(manifest))

    // This comes last, just before the swap, when no other run can be replacing the folder.
    check_is_ours(folder)
  })
}

fn files_for(job: Job, plan: Plan) -> List<(Text, Text)> {
  var files: List<(Text, Text)> = [
    ("placements.csv", tables.placement_list(plan.stack)),
    ("sheet.html", sheet.page(job.title(), plan).into_text()),
  ]
  layers = plan.stack.layers.size
  for level in 0..layers {
    number = (level + 1).zero_pad(max("{layers}".size, 2))
    files.push(("layer-{number}.svg", diagram.of_layer(plan.stack, level, job.title()).xml()))
  }

  files
}

fn add(edit tree: file_trees.TreeWriter, edit manifest: Text, name: Str, text: Str) {
  tree.add_file(name, fill: write => write(text))
  manifest.add("{name}\n")
}

fn check_is_ours(folder: Path) {
  if not io.exists(folder) { return }

  entries = io.walk(folder, enter: _ => true)
  manifest = io.read_text("{folder}/{manifest_name}") catch io.Error { reason: :missing, .. } { "" }
  written = Set.of(manifest.lines())
  for entry in entries {
    is_ours = match entry.stat.kind {
      :folder => true
      :file => entry.name == manifest_name or written.has(entry.name)
      else => false
    }

    if not is_ours { fail NotOurs { name: entry.name } }
  }
}
