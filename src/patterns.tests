import ./samples { box, euro }
import ./stack { Stack }

fn most(length: Length, width: Length, pallet: Pallet = euro) -> Int {
  find(Carton { ..box, length, width }, pallet).map(pattern => pattern.bases.size).max() else 0
}

test "rows run either way, in the middle of the pallet" {
  patterns = find(box, euro).filter(pattern => pattern.family == :rows)
  expect patterns.map(pattern => pattern.bases.size) == [8, 6]
  expect patterns[1].bases[0] == Rect { x: 0, y: 100, size_x: 400, size_y: 300 }
}

test "overhang is used only as far as it's allowed" {
  expect most(410, 410, Pallet { ..euro, overhang: 15 }) == 6
  expect most(410, 410, Pallet { ..euro, overhang: 14 }) == 4
  expect most(410, 410, Pallet { ..euro, overhang: 9 }) == 2
}

test "overhang is given up where a corner would lose its support" {
  // The corners of three by two have 93.98% on the deck, and those of three by one have 96.3%.
  expect most(410, 410, Pallet { ..euro, overhang: 50, min_support: 93 }) == 6
  expect most(410, 410, Pallet { ..euro, overhang: 50, min_support: 94 }) == 4
}

test "a carton that's larger than the pallet needs overhang" {
  expect most(1300, 700) == 0
  expect most(1300, 700, Pallet { ..euro, overhang: 50 }) == 1
}

type Side = Int where 3 <= it <= 30
type DeckSide = Int where 1 <= it <= 40
type Overhang = Int where 0 <= it <= 12

test "every pattern is a safe first layer" (
  length: Side,
  width: Side,
  deck_length: DeckSide,
  deck_width: DeckSide,
  overhang: Overhang,
  min_support: goods.SupportPercent,
) {
  carton = Carton { ..box, length, width }
  pallet = Pallet { ..euro, length: deck_length, width: deck_width, overhang, min_support }
  for pattern in find(carton, pallet) {
    expect Stack.checked(carton, pallet, [pattern.bases]).count() > 0
  }
}
