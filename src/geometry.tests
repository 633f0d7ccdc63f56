type Near = Int where -4 <= it <= 6
type Side = Int where 1 <= it <= 6

test "the shared area is the number of square millimeters in both rectangles" (
  x: Near,
  y: Near,
  size_x: Side,
  size_y: Side,
) {
  fixed = Rect { x: 0, y: 1, size_x: 4, size_y: 3 }
  var squares = 0
  for column in x..x + size_x {
    for row in y..y + size_y {
      if 0 <= column < 4 and 1 <= row < 4 { squares += 1 }
    }
  }

  expect shared_area(Rect { x, y, size_x, size_y }, fixed) == squares
  expect shared_area(fixed, Rect { x, y, size_x, size_y }) == squares
}
