import ./goods { Carton, Pallet }
import ./patterns
import ./samples { box, box_at, euro }

test "lists each layer before the next, with its height above the deck" {
  stack = Stack.checked(box, euro, [[box_at(0, 0), box_at(400, 0)], [box_at(200, 0)]])
  expect in_order(stack).map(step => (step.base.x, step.z)) == [(0, 0), (400, 0), (200, 250)]
}

test "a carton on the left goes first, even if it doesn't reach as far back" {
  expect far_corner_first([box_at(400, 100), box_at(0, 0), box_at(0, 400)])
    == [box_at(0, 400), box_at(0, 0), box_at(400, 100)]
}

type Side = Int where 150 <= it <= 600

test "in any pattern, no carton goes in behind or to the left of another" (
  length: Side,
  width: Side,
) {
  for pattern in patterns.find(Carton { ..box, length, width }, Pallet { ..euro, width: 1000 }) {
    ordered = far_corner_first(pattern.bases)
    expect ordered.sorted_by(base => (base.x, base.y))
      == pattern.bases.sorted_by(base => (base.x, base.y))
    for at, base in ordered {
      // It can be slid in from the front, from the right, or from any direction between.
      expect ordered[..at].all(
        placed => placed.x + placed.size_x <= base.x or placed.y >= base.y + base.size_y
      )
    }
  }
}
