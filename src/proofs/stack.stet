// Why a layer's loads add up, and why a stack keeps the rules whatever order its cartons are in.
part of stack

proof fn total_within_listed(
  layers: [Layer],
  level: Int,
  bases: [Rect],
  listed: [Int],
  carton: Carton,
) {
  require listed.size == bases.size
  require every at, base in bases {
    load.load_on(layers, level, base) * carton.weight <= listed[at] * carton.length * carton.width
  }

  claim bases.sum(base => load.load_on(layers, level, base)) * carton.weight
    <= listed.sum() * (carton.length * carton.width)

  if bases.size > 0 {
    total_within_listed(layers, level, bases[..bases.size - 1], listed[..bases.size - 1], carton)
  }
}

proof fn area_by_count(layers: [Layer], carton: Carton) {
  require every layer in layers { has_only(layer, carton) }
  claim layers.sum(layer => layer.sum(top => top.size_x * top.size_y))
    == layers.sum(layer => layer.size) * (carton.length * carton.width)

  if layers.last() is some(last) {
    prove last.sum(top => top.size_x * top.size_y) == last.size * (carton.length * carton.width)
    area_by_count(layers[..layers.size - 1], carton)
  }
}

proof fn total_within_ratings(layers: [Layer], bases: [Rect], carton: Carton) {
  require every base in bases {
    load.load_on(layers, 0, base) * carton.weight <= carton.max_load * carton.length * carton.width
  }

  claim bases.sum(base => load.load_on(layers, 0, base)) * carton.weight
    <= bases.size * (carton.max_load * carton.length * carton.width)

  if bases.size > 0 {
    total_within_ratings(layers, bases[..bases.size - 1], carton)
  }
}

pub proof fn layer_in_any_order(layer: [Rect], other: [Rect], carton: Carton, pallet: Pallet) {
  require is_permutation(layer, other), is_layer_of(other, carton, pallet)
  claim is_layer_of(layer, carton, pallet)
}

pub proof fn stable_in_any_order(layers: [Layer], other: [Layer], carton: Carton, pallet: Pallet) {
  require load.is_reordering(layers, other), is_stable(other, carton, pallet)
  claim is_stable(layers, carton, pallet)

  prove every level, layer in layers { is_layer_of(layer, carton, pallet) } by {
    layer_in_any_order(layer, other[level], carton, pallet)
  }

  prove every level, layer in layers {
    every base in layer {
      (any same in other[level] { same == base })
        and load.load_on(layers, level, base) == load.load_on(other, level, base)
        and area_under(layers, level, base, pallet) == area_under(other, level, base, pallet)
    }
  } by {
    permutation_has_same_items(layer, other[level])
    load.same_load_in_any_order(layers, other, level, base)
    if level > 0 {
      permutation_sum(layers[level - 1], other[level - 1], below => shared_area(base, below))
    }
  }
}
