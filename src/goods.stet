// What staff list: the cartons, and each customer's pallet and limits.

// No real pallet comes near these bounds. They're here so that areas and loads fit in an Int.
pub const max_millimeters = 100_000
pub const max_grams = 100_000_000

pub type Length = Int where 1 <= it <= max_millimeters
pub type Distance = Int where 0 <= it <= max_millimeters
pub type Weight = Int where 1 <= it <= max_grams
pub type Rating = Int where 0 <= it <= max_grams
pub type Kilograms = Decimal(3)

// With half of its base supported, or less, a carton could tip.
pub type SupportPercent = Int where 51 <= it <= 100

// A carton always stands upright, since that's how its load is rated. Weights are in grams.
pub data Carton { length: Length, width: Length, height: Length, weight: Weight, max_load: Rating }

pub data Pallet {
  length: Length,
  width: Length,
  deck_height: Distance,
  max_height: Length,  // from the floor, so it includes the deck
  overhang: Distance,  // allowed on each of the four sides
  min_support: SupportPercent,
  max_cargo: Weight?,  // the cartons' weight, without the pallet's
}

pub fn Carton.base_area(self) -> Int { @length * @width }

// Whether this area of contact ties a carton to one directly beneath it.
pub fn Carton.is_tied_by(self, contact: Int) -> Bool {
  shorter = min(@length, @width)
  10 * contact >= shorter * shorter
}

pub fn Pallet.is_enough_support(self, supported: Int, base_area: Int) -> Bool {
  100 * supported >= @min_support * base_area
}

// As in 12.5, for 12,500 grams.
pub fn kilograms(grams: Int) -> Text { Kilograms.units(grams).text().without_trailing_zeros() }
