// Each rule is tried at its limit, and one millimeter or gram past it.
import ./samples { box, box_at, euro }

fn violation(layers: List<Layer>, carton: Carton = box, pallet: Pallet = euro) -> Violation? {
  _ = Stack.checked(carton, pallet, layers) catch e { return e }
  none
}

fn column(height: Size) -> List<Layer> { List.filled_by(height, _ => [box_at(0, 0)]) }

test "a base is the carton's, either way around" {
  expect violation([[Rect { x: 0, y: 0, size_x: 300, size_y: 400 }]]) is none
  expect violation([[Rect { x: 0, y: 0, size_x: 400, size_y: 400 }]]) == :wrong_size
}

test "cartons may touch, but not overlap" {
  expect violation([[box_at(0, 0), box_at(400, 0), box_at(0, 300)]]) is none
  expect violation([[box_at(0, 0), box_at(800, 0), box_at(399, 299)]]) == :overlap
  expect violation([[box_at(0, 0), box_at(0, 0)]]) == :overlap
}

test "the overhang is limited on each side" {
  pallet = Pallet { ..euro, overhang: 20 }
  expect violation([[box_at(-20, -20), box_at(820, 520)]], pallet: pallet) is none
  base = each(box_at(-21, 0), box_at(0, -21), box_at(821, 0), box_at(0, 521))
  expect violation([[base]], pallet: pallet) == :overhang
}

test "the height includes the deck" {
  expect violation(column(4)) is none
  expect violation(column(4), pallet: Pallet { ..euro, deck_height: 151 }) == :too_tall
}

test "the cartons' weight is limited" {
  expect violation(column(3), pallet: Pallet { ..euro, max_cargo: 30_000 }) is none
  expect violation(column(3), pallet: Pallet { ..euro, max_cargo: 29_999 }) == :too_heavy
}

test "the deck supports only what's over it" {
  pallet = Pallet { ..euro, overhang: 200 }
  expect violation([[box_at(-100, 0)]], pallet: pallet) is none
  expect violation([[box_at(-101, 0)]], pallet: pallet) == :unsupported
}

test "support adds up over the cartons directly beneath" {
  expect violation([[box_at(0, 0), box_at(500, 0)], [box_at(200, 0)]]) is none
  expect violation([[box_at(0, 0), box_at(501, 0)], [box_at(200, 0)]]) == :unsupported
  expect violation([[box_at(0, 0)], [], [box_at(0, 0)]]) == :unsupported
}

test "a carton may carry exactly its rated load" {
  expect violation(column(4), Carton { ..box, max_load: 30_000 }) is none
  expect violation(column(4), Carton { ..box, max_load: 29_999 }) == :crushed
  expect violation(column(1), Carton { ..box, max_load: 0 }) is none
}

test "weight is shared by area of contact, and none of it rests on a gap" {
  // The top carton has 200 mm on the left one, 100 mm over the gap and 100 mm on the right one.
  stack = Stack.checked(box, euro, [[box_at(0, 0), box_at(500, 0)], [box_at(200, 0)]])
  expect stack.load_in_grams(0, 0) == 6667 and stack.load_in_grams(0, 1) == 3334
  expect stack.load_in_grams(1, 0) == 0
  expect stack.support_percent(0, 0) == 100 and stack.support_percent(1, 0) == 75
}

test "a carton above the bottom layer can be the one that's crushed" {
  layers: List<Layer> = [
    [box_at(0, 0), box_at(400, 0)],
    [box_at(200, 0)],
    [box_at(200, 0)],
    [box_at(200, 0)],
  ]

  expect violation(layers, Carton { ..box, max_load: 20_000 }) is none
  expect violation(layers, Carton { ..box, max_load: 19_999 }) == :crushed
}
