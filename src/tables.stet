// The results as tables of text.
import csv
import time
import unicode
import ./catalog { Entry }
import ./goods { kilograms }
import ./placements
import ./planner { Misfit, Plan }
import ./shipments { Shipment }
import ./stack { Stack }

const overview_columns: List<Text> = [
  "Customer", "Carton", "Cartons", "Layers", "Pattern", "Seams", "Limited by",
]

// The table of cartons per pallet, for the terminal.
pub fn overview(all: [Entry]) -> Text {
  var rows: List<List<Text>> = [overview_columns]
  for entry in all {
    names: List<Text> = [entry.customer.name, entry.carton.name]
    rows.push(
      names + match entry.outcome {
        :planned(plan) => overview_cells(plan.value)
        :misfit(misfit) => misfit_cells(misfit)
      }
    )
  }

  unicode.format_table(rows, [:left, :left, :right])
}

// The same table for orders, with their totals.
pub fn order_overview(all: [Shipment]) -> Text {
  var rows: List<List<Text>> = [["Order", "Pallets"] + overview_columns]
  for shipment in all {
    for item in shipment.items {
      names: List<Text> = [shipment.customer.name, item.carton.name]
      for lot in item.lots {
        rows.push([shipment.order, lot.numbers.text()] + names + overview_cells(lot.plan.value))
      }

      if item.misfit is some(misfit) {
        rows.push([shipment.order, "-"] + names + misfit_cells(misfit))
      }
    }
  }

  pallets = all.sum(shipment => shipment.pallet_count())
  cartons = all.sum(shipment => shipment.carton_count())
  unicode.format_table(rows, [:left, :left, :left, :left, :right])
    + "Pallets: {pallets}. Cartons: {cartons}. Left off: {shipments.count_left_off(all)}.\n"
}

fn misfit_cells(misfit: Misfit) -> List<Text> { ["0", "-", "-", "-", misfit.reason] }

fn overview_cells(plan: Plan) -> List<Text> {
  [
    "{plan.stack.count()}",
    layer_counts(plan),
    plan.pattern_names(),
    plan.bond.title,
    plan.limit.title,
  ]
}

// As in "4 x 10", or "5 x 8/7 + 3" for five layers of 8 and 7 by turns, with 3 on top.
fn layer_counts(plan: Plan) -> Text {
  layers = plan.stack.layers
  complete = layers.size - if plan.has_partial_top { 1 } else { 0 }
  if complete == 0 { return "1 x {layers[0].size}" }

  var text = "{complete} x {layers[0].size}"
  if complete > 1 and layers[1].size != layers[0].size { text.add("/{layers[1].size}") }
  if plan.has_partial_top { text.add(" + {layers[complete].size}") }
  text
}

// Without this mark, Excel garbles accented names.
const byte_order_mark = "\u{feff}"

// A spreadsheet takes a name such as JAN-17 for a date. The writer doesn't mark that among words,
// but it marks any code that has a digit.
fn format_of(name: Str) -> csv.ColumnFormat {
  if is_month_with_digits(name) { :codes } else { :words }
}

const digits_and_date_signs = ascii_set("0123456789 -/.,")

fn is_month_with_digits(name: Str) -> Bool {
  word = name.trim_chars(digits_and_date_signs).lower_ascii()
  is_month = word == "sept" or time.month_names.any(month => {
    word.equals_no_case_ascii(month) or word.equals_no_case_ascii(month[..3])
  })

  is_month and name.bytes.any(byte => byte.is_digit())
}

const summary_columns: List<Text> = [
  "customer", "carton", "cartons_per_pallet", "limited_by", "layers", "cartons_per_layer",
  "pattern", "seams", "crossing_percent", "most_found", "height_mm", "cargo_kg", "folder",
]

// The table of cartons per pallet, for a spreadsheet.
pub fn summary(all: [Entry]) -> Text {
  var out = csv.Writer.for_people(',')
  out.write_row(summary_columns)
  for entry in all {
    var row: List<Text> = [entry.customer.name, entry.carton.name]
    row.append(match entry.outcome {
      :planned(plan) => summary_cells(plan.value) + [entry.folder()]
      :misfit(misfit) => ["0", misfit.reason]
    })

    row.grow_to(summary_columns.size, "")
    out.write_row_with_nulls(
      row,
      [],
      [format_of(entry.customer.name), format_of(entry.carton.name)],
    )
  }

  "{byte_order_mark}{out.take_text()}"
}

fn summary_cells(plan: Plan) -> List<Text> {
  [
    "{plan.stack.count()}",
    plan.limit.title,
    "{plan.stack.layers.size}",
    layer_counts(plan),
    plan.pattern_names(),
    plan.bond.title,
    "{plan.crossing_percent}",
    "{plan.fullest_count}",
    "{plan.stack.height()}",
    kilograms(plan.stack.weight()),
  ]
}

const pallet_columns: List<Text> = [
  "order", "pallet", "customer", "carton", "cartons", "seams", "height_mm", "cargo_kg", "folder",
]

// Every single pallet of every order, for a spreadsheet.
pub fn pallet_list(all: [Shipment]) -> Text {
  var out = csv.Writer.for_people(',')
  out.write_row(pallet_columns)
  for shipment in all {
    for item in shipment.items {
      formats: List<csv.ColumnFormat> = [
        format_of(shipment.order),
        :general,
        format_of(shipment.customer.name),
        format_of(item.carton.name),
      ]
      for lot in item.lots {
        for number in lot.numbers.first..=lot.numbers.last {
          row: List<Text> = [
            shipment.order,
            "{number}",
            shipment.customer.name,
            item.carton.name,
            "{lot.plan.stack.count()}",
            lot.plan.bond.title,
            "{lot.plan.stack.height()}",
            kilograms(lot.plan.stack.weight()),
            shipment.folder_of(lot),
          ]
          out.write_row_with_nulls(row, [], formats)
        }
      }
    }
  }

  "{byte_order_mark}{out.take_text()}"
}

// The list for the stacking machine. Every cell is a number, so none needs quotes.
pub fn placement_list(built: Stack) -> Text {
  var out =
    "step,layer,x_mm,y_mm,z_mm,size_x_mm,size_y_mm,size_z_mm,rotation_deg,support_percent,load_kg\n"
  for index, step in placements.in_order(built) {
    base = step.base
    rotation = if base.is_turned(built.carton) { 90 } else { 0 }
    support = built.support_percent(step.level, step.at)
    load = kilograms(built.load_in_grams(step.level, step.at))
    out.add("{index + 1},{step.level + 1},{base.x},{base.y},{step.z},")
    out.add("{base.size_x},{base.size_y},{built.carton.height},{rotation},{support},{load}\n")
  }

  out
}
