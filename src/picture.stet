// Draws the finished pallet as it's seen from the front right.
import markup
import ./diagram { Color, carton_color, deck_color, ink, number }
import ./geometry { Rect, deck }
import ./placements
import ./stack { Stack }

const page_size = 400.0
const margin = 6.0

data Point { x: F64, y: F64 }

// An isometric projection, with y running down the page.
fn project(x: Int, y: Int, z: Int) -> Point {
  Point { x: F64(x + y) * 0.866, y: F64(x - y) * 0.5 - F64(z) }
}

data Solid { base: Rect, bottom: Int, top: Int, color: Color }

// The faces that can be seen: the top, the front and the right.
fn Solid.faces(self) -> [[Point; 4]; 3] {
  (left, right, front, back) = (@base.x, @base.right(), @base.y, @base.back())
  [
    [
      project(left, front, @top),
      project(right, front, @top),
      project(right, back, @top),
      project(left, back, @top),
    ],
    wall((left, front), (right, front), @bottom, @top),
    wall((right, front), (right, back), @bottom, @top),
  ]
}

fn wall(from: (Int, Int), to: (Int, Int), bottom: Int, top: Int) -> [Point; 4] {
  [
    project(from.0, from.1, bottom),
    project(to.0, to.1, bottom),
    project(to.0, to.1, top),
    project(from.0, from.1, top),
  ]
}

// The order of placing is also the order of painting, since nothing is placed behind what's there.
fn solids(built: Stack) -> List<Solid> {
  var all: List<Solid> = [
    Solid {
      base: deck(built.pallet),
      bottom: -built.pallet.deck_height,
      top: 0,
      color: deck_color,
    },
  ]
  for step in placements.in_order(built) {
    color = carton_color(built, step.base)
    all.push(Solid { base: step.base, bottom: step.z, top: step.z + built.carton.height, color })
  }

  all
}

// The lowest and the highest of each coordinate.
fn extremes(all: [Solid]) -> (Point, Point) {
  var low = project(0, 0, 0), high = project(0, 0, 0)
  for solid in all {
    for face in solid.faces() {
      for point in face {
        low = Point { x: min(low.x, point.x), y: min(low.y, point.y) }
        high = Point { x: max(high.x, point.x), y: max(high.y, point.y) }
      }
    }
  }

  (low, high)
}

// How brightly each of a solid's faces is lit, in percent.
const lighting = [100, 90, 76]

pub fn of_stack(built: Stack) -> Html {
  all = solids(built)
  (low, high) = extremes(all)
  scale = (page_size - 2.0 * margin) / max(high.x - low.x, high.y - low.y)
  var shapes = List<Html>()
  for solid in all {
    for side, face in solid.faces() {
      points = face
        .map(
          point => "{number(margin + (point.x - low.x) * scale)},{number(margin + (point.y - low.y) * scale)}"
        )
        .join(" ")
      shapes.push("<polygon points='{points}' fill='{solid.color.lit(lighting[side])}'/>\n")
    }
  }

  width = number(2.0 * margin + (high.x - low.x) * scale)
  height = number(2.0 * margin + (high.y - low.y) * scale)
  """
    <svg xmlns='http://www.w3.org/2000/svg' viewBox='0 0 {width} {height}' role='img' aria-label='The finished pallet'>
    <g stroke='{ink}' stroke-width='0.8' stroke-linejoin='round'>
    {shapes}</g>
    </svg>
    """
}
