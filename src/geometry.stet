// Rectangles seen from above, in whole millimeters. The origin is the pallet's front left corner,
// x runs to the right along its length, and y runs to the back along its width.
import ./goods { Carton, Distance, Length, Pallet, max_millimeters }

// The deck, with the most overhang that a list can allow.
pub type Coordinate = Int where -max_millimeters <= it <= 2 * max_millimeters

// It covers x..x + size_x and y..y + size_y, so two rectangles may touch without overlapping.
pub data Rect { x: Coordinate, y: Coordinate, size_x: Length, size_y: Length }

// The bases of the cartons at one height.
pub type Layer = List<Rect>

pub fn Rect.right(self) -> Int { @x + @size_x }
pub fn Rect.back(self) -> Int { @y + @size_y }
pub fn Rect.area(self) -> Int { @size_x * @size_y }

pub fn deck(pallet: Pallet) -> Rect {
  claim result.x == 0
    and result.y == 0
    and result.right() == pallet.length
    and result.back() == pallet.width

  Rect { x: 0, y: 0, size_x: pallet.length, size_y: pallet.width }
}

// The furthest that it sticks out past any edge of the deck.
pub fn Rect.overhang(self, pallet: Pallet) -> Int {
  max(max(max(-@x, @right() - pallet.length), max(-@y, @back() - pallet.width)), 0)
}

// Whether the carton's length runs along y. A square carton is never turned.
pub fn Rect.is_turned(self, carton: Carton) -> Bool { @size_x != carton.length }

// How many of the millimeters start..end lie in low..high.
spec fn count_within(start: Int, end: Int, low: Int, high: Int) -> Int {
  decreases end - start
  claim result == max(min(end, high) - max(start, low), 0)

  if end <= start { return 0 }
  count_within(start, end - 1, low, high) + if low <= end - 1 < high { 1 } else { 0 }
}

fn shared_length(
  start: Coordinate,
  size: Length,
  other: Coordinate,
  other_size: Length,
) -> Distance {
  claim result == count_within(start, start + size, other, other + other_size)

  max(min(start + size, other + other_size) - max(start, other), 0)
}

pub type Area = Int where 0 <= it <= max_millimeters * max_millimeters

pub fn shared_area(a: Rect, b: Rect) -> Area {
  // The rules of support and load both rest on this: it counts the square millimeters in both.
  claim result
    == count_within(a.x, a.x + a.size_x, b.x, b.x + b.size_x)
      * count_within(a.y, a.y + a.size_y, b.y, b.y + b.size_y)

  shared_length(a.x, a.size_x, b.x, b.size_x) * shared_length(a.y, a.size_y, b.y, b.size_y)
}

// No area is counted twice, so long as the cartons below don't overlap.
pub spec fn area_on(base: Rect, below: [Rect]) -> Int {
  below.sum(other => shared_area(base, other))
}

pub fn Rect.area_resting_on(self, below: [Rect]) -> Int {
  claim result == area_on(self, below)

  below.sum(other => shared_area(self, other))
}

// The smallest rectangle that holds the whole layer.
pub data Bounds { left: Int, right: Int, front: Int, back: Int }

pub fn bounds(layer: [Rect]) -> Bounds {
  require layer.size > 0
  claim every base in layer {
    result.left <= base.x
      and base.x + base.size_x <= result.right
      and result.front <= base.y
      and base.y + base.size_y <= result.back
  }

  claim any base in layer { base.x == result.left }
  claim any base in layer { base.x + base.size_x == result.right }
  claim any base in layer { base.y == result.front }
  claim any base in layer { base.y + base.size_y == result.back }

  var all = Bounds {
    left: layer[0].x,
    right: layer[0].right(),
    front: layer[0].y,
    back: layer[0].back(),
  }

  for base in layer {
    all.left = min(all.left, base.x)
    all.right = max(all.right, base.right())
    all.front = min(all.front, base.y)
    all.back = max(all.back, base.back())
  }

  all
}

pub fn Bounds.area(self) -> Int { (@right - @left) * (@back - @front) }
