// The number on each pallet, of a carton that goes 45 to a pallet, or 48 without crossed seams.
fn soup_pallets(quantity: Count, max_cartons: Count? = none) -> List<Int> {
  split(quantity, 45, 48, max_cartons)
    .flat_map(batch => List<Int>.filled(batch.pallets, batch.cartons))
}

test "full pallets come first, and then the remainder" {
  expect soup_pallets(1) == [1]
  expect soup_pallets(90) == [45, 45]
  expect soup_pallets(100) == [45, 45, 10]
}

test "a remainder joins the last full pallet if there's room without crossed seams" {
  expect soup_pallets(46) == [46]
  expect soup_pallets(93) == [45, 48]
  expect soup_pallets(94) == [45, 45, 4]
}

test "no pallet gets more than was asked for, even by joining" {
  expect soup_pallets(91, 46) == [45, 46]
  expect soup_pallets(92, 46) == [45, 45, 2]
  expect soup_pallets(91, 45) == [45, 45, 1]
  expect soup_pallets(65, 32) == [32, 32, 1]
  expect soup_pallets(93, Int.max_value()) == [45, 48]
}

test "a remainder joins just one pallet, however much room that has" {
  expect split(25, 10, 40, none)
    == [Batch { pallets: 1, cartons: 10 }, Batch { pallets: 1, cartons: 15 }]
}

test "an exact split keeps any remainder apart" {
  two_full = Batch { pallets: 2, cartons: 45 }
  expect split_exactly(90, 45) == [two_full]
  expect split_exactly(91, 45) == [two_full, Batch { pallets: 1, cartons: 1 }]
  expect split_exactly(44, 45) == [Batch { pallets: 1, cartons: 44 }]
}
