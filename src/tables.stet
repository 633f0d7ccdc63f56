// The results as tables of text.
import unicode
import ./jobs { Job }
import ./planner { Plan }

// The table of cartons per pallet, for the terminal.
pub fn overview(all: [Job]) -> Text {
  var rows: List<List<Text>> = [
    ["Customer", "Carton", "Cartons", "Layers", "Pattern", "Seams", "Limited by"],
  ]
  for job in all {
    names: List<Text> = [job.customer.name, job.carton.name]
    rows.push(
      names + match job.outcome {
        :planned(plan) => overview_cells(plan)
        :misfit(misfit) => ["0", "-", "-", "-", misfit.reason]
      }
    )
  }

  unicode.format_table(rows, [:left, :left, :right])
}

fn overview_cells(plan: Plan) -> List<Text> {
  [
    "{plan.stack.count()}",
    layer_counts(plan),
    plan.pattern_names(),
    plan.bond.title,
    plan.limit.title,
  ]
}

// As in "4 x 10", or "5 x 8/7 + 3" for five layers of 8 and 7 by turns, with 3 on top.
fn layer_counts(plan: Plan) -> Text {
  layers = plan.stack.layers
  complete = layers.size - if plan.has_partial_top { 1 } else { 0 }
  if complete == 0 { return "1 x {layers[0].size}" }

  var text = "{complete} x {layers[0].size}"
  if complete > 1 and layers[1].size != layers[0].size { text.add("/{layers[1].size}") }
  if plan.has_partial_top { text.add(" + {layers[complete].size}") }
  text
}
