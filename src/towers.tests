import ./geometry { Coordinate }
import ./samples { box, box_at }

fn line(starts: [Coordinate]) -> Layer { starts.map(x => box_at(x, 0)) }

test "a tie takes a tenth of the square of the shorter side, whichever side that is" {
  carton = each(box, Carton { ..box, length: 300, width: 400 })

  // The second carton on top has 30 x 300 mm on the first column, and then 29 x 300.
  expect count([line([0, 400]), line([-30, 370])], carton) == 1
  expect count([line([0, 400]), line([-29, 371])], carton) == 2
}

test "a tenth that isn't whole isn't rounded down" {
  carton = Carton { ..box, length: 5, width: 5 }
  base = Rect { x: 0, y: 0, size_x: 5, size_y: 5 }
  expect count([[base], [Rect { ..base, x: 4, y: 2 }]], carton) == 1
  expect count([[base], [Rect { ..base, x: 4, y: 3 }]], carton) == 0
}

test "a carton on the deck with nothing tied to it isn't a tower" {
  expect count([], box) == 0 and count([line([0, 400, 800])], box) == 0
  expect count([line([0, 400, 800]), line([0])], box) == 1
  expect count([line([0, 400, 800]), line([0, 800])], box) == 2
}

test "a carton on top can join columns, however high up it is" {
  columns = List.filled_by(each(2, 3, 6), _ => line([0, 400, 800]))
  expect count(columns, box) == 3
  expect count(columns + [line([600])], box) == 2
  expect count(columns + [line([200, 600])], box) == 1
}
