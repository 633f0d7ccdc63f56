import ./samples { box, euro }
import ./stack { Stack }

fn most(length: Length, width: Length, pallet: Pallet = euro) -> Int {
  find(Carton { ..box, length, width }, pallet).map(pattern => pattern.bases.size).max() else 0
}

test "rows run either way, in the middle of the pallet" {
  patterns = find(box, euro).filter(pattern => pattern.family == :rows)
  expect patterns.map(pattern => pattern.bases.size) == [8, 6]
  expect patterns[1].bases[0] == Rect { x: 0, y: 100, size_x: 400, size_y: 300 }
}

test "overhang is used only as far as it's allowed" {
  expect most(410, 410, Pallet { ..euro, overhang: 15 }) == 6
  expect most(410, 410, Pallet { ..euro, overhang: 14 }) == 4
  expect most(410, 410, Pallet { ..euro, overhang: 9 }) == 2
}

test "overhang is given up where a corner would lose its support" {
  // The corners of three by two have 93.98% on the deck, and those of three by one have 96.3%.
  expect most(410, 410, Pallet { ..euro, overhang: 50, min_support: 93 }) == 6
  expect most(410, 410, Pallet { ..euro, overhang: 50, min_support: 94 }) == 4
}

test "a carton that's larger than the pallet needs overhang" {
  expect most(1300, 700) == 0
  expect most(1300, 700, Pallet { ..euro, overhang: 50 }) == 1
}

fn most_by(family: Family, length: Length, width: Length, pallet: Pallet) -> Int {
  patterns = find(Carton { ..box, length, width }, pallet)
  patterns.filter(pattern => pattern.family == family).map(pattern => pattern.bases.size).max()
    else 0
}

const industrial = Pallet { ..euro, width: 1000 }

test "split blocks fill a pallet that rows can't, whichever way it lies" {
  pallet = each(industrial, Pallet { ..euro, length: 1000, width: 1200 })
  expect most_by(:rows, 400, 300, pallet) == 9
  expect most_by(:split, 400, 300, pallet) == 10
}

test "split blocks can use overhang that rows can't" {
  // One row of 400 and two of 300 are 1000 deep.
  expect most_by(:split, 400, 300, Pallet { ..euro, width: 990, overhang: 4 }) < 10
  expect most_by(:split, 400, 300, Pallet { ..euro, width: 990, overhang: 5 }) == 10
}

test "a pinwheel fills a square that no straight cut can" {
  pallet = Pallet { ..euro, length: 1000, width: 1000 }
  expect most_by(:split, 600, 400, pallet) == 3
  expect most_by(:pinwheel, 600, 400, pallet) == 4
}

// Each leaves less than one carton's area empty, so nothing could do better.
test "finds the best possible layer in some tight cases" {
  expect most(400, 300, Pallet { ..euro, length: 1400, width: 1100 }) == 12
  expect most(300, 200, Pallet { ..euro, length: 1100, width: 1100 }) == 20
  expect most(300, 200, Pallet { ..euro, length: 1600, width: 1100 }) == 29
}

// A 23rd carton would fit, but only with patterns nested inside the blocks.
expect most(250, 150, Pallet { ..euro, length: 1100, width: 800 }) == 22

// Tries every way to cut the deck into five rectangles around a middle one, with rows in each.
fn most_in_five_blocks(length: Int, width: Int, deck_x: Int, deck_y: Int) -> Int {
  var best = 0
  for x1 in 0..=deck_x {
    for x2 in x1..=deck_x {
      for y1 in 0..=deck_y {
        for y2 in y1..=deck_y {
          parts = [
            (x2, y1),
            (deck_x - x2, y2),
            (deck_x - x1, deck_y - y2),
            (x1, deck_y - y1),
            (x2 - x1, y2 - y1),
          ]
          best = max(
            best,
            parts.sum(((x, y)) => max((x / length) * (y / width), (x / width) * (y / length))),
          )
        }
      }
    }
  }

  best
}

test "on small decks, no five blocks hold more" {
  (length, width) = each((3, 2), (4, 3), (5, 2), (5, 3), (7, 4))
  deck_x = each(4..=16)
  for deck_y in 4..=14 {
    found = most(length, width, Pallet { ..euro, length: deck_x, width: deck_y })
    expect found >= most_in_five_blocks(length, width, deck_x, deck_y)
  }
}

type Side = Int where 3 <= it <= 30
type DeckSide = Int where 1 <= it <= 40
type Overhang = Int where 0 <= it <= 12

test "every pattern is a safe first layer" (
  length: Side,
  width: Side,
  deck_length: DeckSide,
  deck_width: DeckSide,
  overhang: Overhang,
  min_support: goods.SupportPercent,
) {
  carton = Carton { ..box, length, width }
  pallet = Pallet { ..euro, length: deck_length, width: deck_width, overhang, min_support }
  for pattern in find(carton, pallet) {
    expect Stack.checked(carton, pallet, [pattern.bases]).count() > 0
  }
}
