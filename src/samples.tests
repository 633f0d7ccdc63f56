// Cartons and pallets that several modules' tests start from.
import ./geometry { Coordinate, Rect }
import ./goods { Carton, Pallet }
import ./lists { Named }

// It weighs 10 kg, and can carry 100 kg.
pub const box = Carton { length: 400, width: 300, height: 250, weight: 10_000, max_load: 100_000 }

// There's room on it for four layers of `box`.
pub const euro = Pallet {
  length: 1200,
  width: 800,
  deck_height: 150,
  max_height: 1150,
  overhang: 0,
  min_support: 75,
  max_cargo: none,
}

// The base of `box`, with its length along x.
pub fn box_at(x: Coordinate, y: Coordinate) -> Rect { Rect { x, y, size_x: 400, size_y: 300 } }

pub fn named<T>(name: Str, take item: T) -> Named<T> { Named { name, folder: name, line: 2, item } }
