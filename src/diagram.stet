// Draws one layer from above, as an SVG picture.
import markup
import ./geometry { Rect, deck }
import ./stack { Stack, count }

const page_width = 720
const plan_width = 600.0
const plan_height = 440.0
const plan_top = 84.0

pub const ink = "#27231e"
pub const deck_color = Color { red: 201, green: 176, blue: 136 }
const lengthwise_color = Color { red: 250, green: 214, blue: 140 }
const turned_color = Color { red: 169, green: 207, blue: 232 }
const beneath_color = "#dedcd7"

pub data Color { red: Int, green: Int, blue: Int }

pub fn Color.lit(self, percent: Int) -> Text {
  "#" + [@red, @green, @blue].map(part => (part * percent / 100).hex(2)).join("")
}

fn Color.text(self) -> Text { @lit(100) }

pub fn carton_color(built: Stack, base: Rect) -> Color {
  if base.is_turned(built.carton) { turned_color } else { lengthwise_color }
}

pub fn number(value: F64) -> Text { value.to_fixed(1) }

// Maps millimeters to the page, where y runs down and the pallet's front is at the bottom.
data View { scale: F64, origin_x: F64, origin_y: F64, bottom: F64 }

// Every layer of a stack gets the same view, so that they can be compared.
fn View.new(built: Stack) -> View {
  pallet = built.pallet
  var margin = 0
  for layer in built.layers.first_items(2) {
    for base in layer { margin = max(margin, base.overhang(pallet)) }
  }

  depth = F64(pallet.width + 2 * margin)
  scale = min(plan_width / F64(pallet.length + 2 * margin), plan_height / depth)
  bottom = plan_top + depth * scale
  View {
    scale,
    origin_x: (F64(page_width) - F64(pallet.length) * scale) / 2.0,
    origin_y: bottom - F64(margin) * scale,
    bottom,
  }
}

data Frame { x: F64, y: F64, width: F64, height: F64 }

fn View.frame(self, base: Rect) -> Frame {
  Frame {
    x: @origin_x + F64(base.x) * @scale,
    y: @origin_y - F64(base.back()) * @scale,
    width: F64(base.size_x) * @scale,
    height: F64(base.size_y) * @scale,
  }
}

// It takes its stroke from the group that it's in.
fn Frame.rect(self, fill: Str) -> Html {
  "<rect x='{number(@x)}' y='{number(@y)}' width='{number(@width)}' height='{number(@height)}' fill='{fill}'/>\n"
}

// The step's number, as large as fits in the carton.
fn Frame.label(self, step: Int) -> Html {
  size = min(min(@height * 0.6, @width * 1.3 / F64("{step}".size)), 26.0)
  x = number(@x + @width / 2.0)
  y = number(@y + @height / 2.0 + size * 0.35)
  "<text x='{x}' y='{y}' font-size='{number(size)}'>{step}</text>\n"
}

fn heading(built: Stack, level: Size, first_step: Int) -> Text {
  size = built.layers[level].size
  steps = if size == 1 {
    "step {first_step}"
  } else {
    "steps {first_step} to {first_step + size - 1}"
  }

  "Layer {level + 1} of {built.layers.size}: {size.with_noun("carton", "cartons")}, {steps}"
}

// The deck's size, its front, and the corner that the placement list measures from.
fn bearings(built: Stack, view: View) -> Html {
  side_x = number((F64(page_width) - plan_width) / 2.0 - 14.0)
  side_y = number((plan_top + view.bottom) / 2.0)
  """
    <circle cx='{number(view.origin_x)}' cy='{number(view.origin_y)}' r='5' fill='#c0392b'/>
    <g font-size='15' text-anchor='middle' fill='{ink}'>
    <text x='{page_width / 2}' y='{number(view.bottom + 26.0)}'>FRONT, {built.pallet.length} mm</text>
    <text transform='translate({side_x} {side_y}) rotate(-90)'>{built.pallet.width} mm</text>
    </g>

    """
}

fn legend(built: Stack, top: F64) -> Html {
  """
    <g transform='translate(24 {number(top)})' font-size='13' fill='{ink}'>
    <rect width='22' height='14' fill='{lengthwise_color.text()}' stroke='{ink}'/>
    <text x='28' y='12'>{built.carton.length} mm side in front</text>
    <rect x='196' y='-4' width='14' height='22' fill='{turned_color.text()}' stroke='{ink}'/>
    <text x='216' y='12'>turned 90°</text>
    <rect x='320' width='22' height='14' fill='{beneath_color}' stroke='#77726a' stroke-dasharray='4 3'/>
    <text x='348' y='12'>the layer beneath</text>
    <circle cx='500' cy='7' r='5' fill='#c0392b'/>
    <text x='512' y='12'>x = 0, y = 0</text>
    </g>

    """
}

// Each carton has its step number from the placement list.
pub fn of_layer(built: Stack, level: Size, caption: Str, order_line: Text? = none) -> Html {
  require level < built.layers.size

  view = View(built)
  first_step = count(built.layers[..level]) + 1
  layer = built.layers[level]
  beneath = if level == 0 {
    List<Frame>()
  } else {
    built.layers[level - 1].map(base => view.frame(base))
  }

  cartons = layer.map(base => view.frame(base).rect(carton_color(built, base).text()))
  labels = List.filled_by(layer.size, at => view.frame(layer[at]).label(first_step + at))
  height = number(view.bottom + 76.0)
  order: Html = if order_line is some(line) {
    "<text x='24' y='76' font-size='15' font-weight='bold' fill='{ink}'>{line}</text>"
  } else {
    ""
  }

  """
    <svg xmlns='http://www.w3.org/2000/svg' viewBox='0 0 {page_width} {height}' font-family='sans-serif'>
    <rect width='{page_width}' height='{height}' fill='#ffffff'/>
    <text x='24' y='34' font-size='22' font-weight='bold' fill='{ink}'>{heading(built, level, first_step)}</text>
    <text x='24' y='58' font-size='15' fill='{ink}'>{caption}</text>{order}
    <g class='deck' stroke='#8a6f45' stroke-width='3'>{view.frame(deck(built.pallet)).rect(deck_color.text())}</g>
    <g class='beneath'>{beneath.map(frame => frame.rect(beneath_color))}</g>
    <g class='cartons' stroke='{ink}' stroke-width='1.5'>{cartons}</g>
    <g class='seams' stroke='#77726a' stroke-width='0.7' stroke-dasharray='4 4'>{beneath.map(frame => frame.rect("none"))}</g>
    <g class='steps' text-anchor='middle' font-weight='bold' fill='{ink}'>{labels}</g>
    {bearings(built, view)}{legend(built, view.bottom + 46.0)}</svg>

    """
}
