// Divides a quantity of one carton among pallets.
import ./planner { Count }

// Pallets that each hold the same number of cartons.
pub data Batch { pallets: Count, cartons: Count }

// `takes` is what a pallet holds when no number is asked for, and `most_found` is what it could
// hold without crossed seams.
pub fn split(quantity: Count, takes: Count, most_found: Int, max_cartons: Count?) -> List<Batch> {
  // No carton is lost or added, and no pallet gets more than it can hold or than was asked for.
  claim result.sum(batch => batch.pallets * batch.cartons) == quantity
  claim every batch in result {
    batch.cartons <= max(takes, most_found) and batch.cartons <= (max_cartons else quantity)
  }

  // Every pallet but the last is full, and pallets that are alike are in one batch.
  spec size = min(takes, max_cartons else takes)
  claim match result {
    [only] => only.cartons == size or only.pallets == 1
    [first, last] => first.cartons == size and last.cartons != size and last.pallets == 1
    else => false
  }

  // A remainder gets a pallet of its own just when it can't join a full one.
  spec together = size + quantity % size
  spec can_join =
    quantity > size and together <= most_found and together <= (max_cartons else together)
  claim result.sum(batch => batch.pallets)
    == quantity / size + if quantity % size == 0 or can_join { 0 } else { 1 }

  full = min(takes, max_cartons else takes)
  most = min(most_found, max_cartons else most_found)
  (full_pallets, rest) = (quantity / full, quantity % full)
  if rest > 0 and full_pallets > 0 and full + rest <= most {
    batches(full_pallets - 1, full, last: full + rest)
  } else {
    batches(full_pallets, full, last: rest)
  }
}

// For a customer who has booked a number on each pallet, so that a remainder never joins one.
pub fn split_exactly(quantity: Count, size: Count) -> List<Batch> {
  claim result.sum(batch => batch.pallets * batch.cartons) == quantity
  claim match result {
    [only] => only.cartons == size or (only.cartons < size and only.pallets == 1)
    [first, last] => first.cartons == size and last.cartons < size and last.pallets == 1
    else => false
  }

  batches(quantity / size, size, last: quantity % size)
}

// Any full pallets, and then one more if `last` isn't 0.
fn batches(full_pallets: Int, full: Count, last: Int) -> List<Batch> {
  var all = List<Batch>()
  if full_pallets > 0 { all.push(Batch { pallets: full_pallets, cartons: full }) }
  if last > 0 { all.push(Batch { pallets: 1, cartons: last }) }
  all
}
