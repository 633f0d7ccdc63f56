import ./geometry { Rect }
import ./samples { box, box_at, euro }
import ./stack { Stack }

// Three cartons in a line, `gap` apart.
fn line(start: Int, gap: Int) -> Layer {
  List.filled_by(3, at => box_at(start + at * (400 + gap), 0))
}

test "a carton crosses a seam when a tenth of it is on the other side" {
  expect Pairing(box, line(0, 0), line(0, 0)).count_crossing(1, [0, 1, 2]) == 0
  expect Pairing(box, line(0, 0), line(39, 0)).count_crossing(1, [0, 1, 2]) == 0
  expect Pairing(box, line(0, 0), line(40, 0)).count_crossing(1, [0, 1, 2]) == 2
}

test "crossed seams tie columns into one" {
  expect Pairing(box, line(0, 0), line(1, 0)).count_pieces() == 3
  expect Pairing(box, line(0, 0), [box_at(200, 0)]).count_pieces() == 2
  expect Pairing(box, line(0, 0), line(200, 0)).count_pieces() == 1
}

test "each pattern has to support the other" {
  expect Pairing(box, line(0, 0), line(100, 0)).complete_layers(9, euro) == 9
  expect Pairing(box, line(0, 0), [box_at(200, 0)]).complete_layers(9, euro) == 2
  expect Pairing(box, line(0, 0), line(101, 0)).complete_layers(9, euro) == 1
}

type Shift = Int where 0 <= it <= 150
type Tenths = Int where 0 <= it <= 90

test "finds just as many layers as the rules allow" (shift: Shift, gap: Shift, rating: Tenths) {
  carton = Carton { ..box, max_load: rating * 1000 }
  pallet = Pallet { ..euro, length: 2000, max_height: 9000, min_support: 60 }
  turns = [line(0, gap), line(shift, 0)]
  layers = Pairing(carton, turns[0], turns[1]).complete_layers(20, pallet)

  _ = Stack.checked(carton, pallet, List.filled_by(layers, level => turns[level % 2]))
  expect Stack.checked(
    carton,
    pallet,
    List.filled_by(layers + 1, level => turns[level % 2]),
  ) fails :crushed | :unsupported
}
