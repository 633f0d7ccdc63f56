import ./samples { box, euro }
import ./stack { Stack }

fn most(length: Length, width: Length, pallet: Pallet = euro) -> Int {
  find(Carton { ..box, length, width }, pallet).map(pattern => pattern.bases.size).max() else 0
}

test "rows run either way, in the middle of the pallet" {
  patterns = find(box, euro).filter(pattern => pattern.family == :rows)
  expect patterns.map(pattern => pattern.bases.size) == [8, 6]
  expect patterns[1].bases[0] == Rect { x: 0, y: 100, size_x: 400, size_y: 300 }
}

test "overhang is used only as far as it's allowed" {
  expect most(410, 410, Pallet { ..euro, overhang: 15 }) == 6
  expect most(410, 410, Pallet { ..euro, overhang: 14 }) == 4
  expect most(410, 410, Pallet { ..euro, overhang: 9 }) == 2
}

test "overhang is given up where a corner would lose its support" {
  // The corners of three by two have 93.98% on the deck, and those of three by one have 96.3%.
  expect most(410, 410, Pallet { ..euro, overhang: 50, min_support: 93 }) == 6
  expect most(410, 410, Pallet { ..euro, overhang: 50, min_support: 94 }) == 4
}

test "a carton that's larger than the pallet needs overhang" {
  expect most(1300, 700) == 0
  expect most(1300, 700, Pallet { ..euro, overhang: 50 }) == 1
}

fn most_by(family: Family, length: Length, width: Length, pallet: Pallet) -> Int {
  patterns = find(Carton { ..box, length, width }, pallet)
  patterns.filter(pattern => pattern.family == family).map(pattern => pattern.bases.size).max()
    else 0
}

const industrial = Pallet { ..euro, width: 1000 }

test "split blocks fill a pallet that rows can't, whichever way it lies" {
  pallet = each(industrial, Pallet { ..euro, length: 1000, width: 1200 })
  expect most_by(:rows, 400, 300, pallet) == 9
  expect most_by(:split, 400, 300, pallet) == 10
}

test "split blocks can use overhang that rows can't" {
  // One row of 400 and two of 300 are 1000 deep.
  expect most_by(:split, 400, 300, Pallet { ..euro, width: 990, overhang: 4 }) < 10
  expect most_by(:split, 400, 300, Pallet { ..euro, width: 990, overhang: 5 }) == 10
}

type Side = Int where 3 <= it <= 30
type DeckSide = Int where 1 <= it <= 40
type Overhang = Int where 0 <= it <= 12

test "every pattern is a safe first layer" (
  length: Side,
  width: Side,
  deck_length: DeckSide,
  deck_width: DeckSide,
  overhang: Overhang,
  min_support: goods.SupportPercent,
) {
  carton = Carton { ..box, length, width }
  pallet = Pallet { ..euro, length: deck_length, width: deck_width, overhang, min_support }
  for pattern in find(carton, pallet) {
    expect Stack.checked(carton, pallet, [pattern.bases]).count() > 0
  }
}
