// The packers' sheet: one page to print, with the finished pallet and then each layer.
import markup
import ./diagram
import ./goods { kilograms }
import ./pages
import ./picture
import ./planner { Plan }

pub const style: Html = embed "sheet-style.html"

fn facts(plan: Plan) -> List<(Text, Text)> {
  built = plan.stack
  (carton, pallet) = (built.carton, built.pallet)
  cargo_limit = if pallet.max_cargo is some(limit) {
    " of {kilograms(limit)} kg allowed"
  } else {
    ""
  }

  var overhang = 0, support = 100, load = 0
  for level, layer in built.layers {
    for at, base in layer {
      overhang = max(overhang, base.overhang(pallet))
      support = min(support, built.support_percent(level, at))
      load = max(load, built.load_in_grams(level, at))
    }
  }

  [
    (
      "Carton",
      "{carton.length} × {carton.width} × {carton.height} mm, {kilograms(carton.weight)} kg",
    ),
    ("Pallet", "{pallet.length} × {pallet.width} mm"),
    ("Pattern", "{plan.pattern_names()}, {plan.bond.title}"),
    ("Height with pallet", "{built.height()} mm of {pallet.max_height} mm allowed"),
    ("Weight of cartons", "{kilograms(built.weight())} kg{cargo_limit}"),
    ("Overhang", "{overhang} mm of {pallet.overhang} mm allowed"),
    ("Least support", "{support}%, with {pallet.min_support}% required"),
    ("Heaviest load", "{kilograms(load)} kg of {kilograms(carton.max_load)} kg rated"),
    ("Limited by", plan.limit.title),
  ]
}

pub fn wrapping_warning(plan: Plan) -> Text? {
  match plan.bond {
    :loose => "These layers don't interlock, so the stack needs wrapping or strapping."
    :partly_interlocked =>
      "This stack stands as {plan.tower_count} separate towers, so it needs wrapping or strapping."
    :interlocked | :single_layer => none
  }
}

fn warnings(plan: Plan) -> List<Text> {
  var lines = List<Text>()
  if wrapping_warning(plan) is some(line) { lines.push(line) }
  if plan.has_partial_top {
    lines.push("The top layer is partial. Put its cartons only where they're shown.")
  }

  lines
}

pub fn page(title: Str, plan: Plan, order_line: Text? = none) -> Html {
  built = plan.stack
  var rows = List<Html>(), notes = List<Html>(), layers = List<Html>()
  for (name, value) in facts(plan) { rows.push("<tr><th>{name}</th><td>{value}</td></tr>\n") }
  for line in warnings(plan) { notes.push("<p class='warning'>{line}</p>\n") }
  for level in 0..built.layers.size {
    layers.push("<figure>{diagram.of_layer(built, level, title, order_line)}</figure>\n")
  }

  order: Html = if order_line is some(line) { "<h2>{line}</h2>" } else { "" }
  """
    {pages.opening(title, style)}
    <h1>{title}</h1>{order}
    <p class='total'>{built.count().with_noun("carton", "cartons")} in {built.layers.size.with_noun("layer", "layers")}</p>
    <section class='overview'>
    {picture.of_stack(built)}
    <table>
    {rows}</table>
    </section>
    {notes}<p>Keep the cartons upright, and place them in the order of their numbers.</p>
    <section class='layers'>
    {layers}</section>
    </html>

    """
}
