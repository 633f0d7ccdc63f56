import ./samples { box, euro }

const industrial = Pallet { ..euro, width: 1000 }

fn sizes(chosen: Plan) -> List<Int> { chosen.stack.layers.map(layer => layer.size) }

test "a split pattern alternates with its mirror image" {
  chosen = plan(box, industrial)
  expect sizes(chosen) == [10, 10, 10, 10] and chosen.families == [:split, :split]
  expect chosen.bond == :interlocked
  layers = chosen.stack.layers
  expect layers[0] != layers[1] and layers[0] == layers[2] and layers[1] == layers[3]
}

test "a pinwheel alternates with one that turns the other way" {
  chosen = plan(
    Carton { ..box, length: 600, width: 400 },
    Pallet { ..industrial, length: 1000, min_support: 100 },
  )
  expect sizes(chosen) == [4, 4, 4, 4] and chosen.families == [:pinwheel, :pinwheel]
  expect chosen.crossing_percent == 100
}

test "interlocking may cost cartons, but no more than is allowed" {
  // Eight to a layer fit only in rows, which can't cross themselves. 30 is 93.75% of 32.
  pallet = Pallet { ..euro, min_support: 80 }
  tied = plan(box, pallet, Wishes { interlock_cost: 7 })
  expect tied.bond == :interlocked and sizes(tied) == [8, 7, 8, 7] and tied.fullest_count == 32
  columns = plan(box, pallet, Wishes { interlock_cost: 6 })
  expect columns.bond == :loose and sizes(columns) == [8, 8, 8, 8]
}

test "square cartons stand in columns" {
  chosen = plan(Carton { ..box, width: 400 }, euro)
  expect sizes(chosen) == [6, 6, 6, 6] and chosen.bond == :loose
}

test "weak cartons make a lower stack" {
  expect sizes(plan(Carton { ..box, max_load: 20_000 }, industrial)) == [10, 10, 10]
  chosen = plan(Carton { ..box, max_load: 0 }, industrial)
  expect sizes(chosen) == [10] and chosen.bond == :single_layer
}

test "says why a carton can't go on a pallet at all" {
  expect plan(Carton { ..box, height: 1001 }, euro) fails :too_tall
  expect plan(Carton { ..box, length: 1201 }, euro) fails :too_large
  expect plan(box, Pallet { ..euro, max_cargo: 9999 }) fails :too_heavy
}
