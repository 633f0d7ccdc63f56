// Why a layer passes all of its weight down, and why the order of its cartons changes no load.
part of load

spec fn force_of(layers: [Layer], level: Int, top: Rect) -> Int {
  top.size_x * top.size_y + load_on(layers, level, top)
}

spec fn passed_down(force: Int, top: Rect, below: [Rect], support: Int) -> Int {
  below.sum(base => share_of(force, shared_area(top, base), support))
}

proof fn layer_passes_all_down(layers: [Layer], level: Int) {
  require 0 <= level < layers.size - 1
  require every top in layers[level + 1] { area_on(top, layers[level]) > 0 }
  claim layers[level].sum(base => load_on(layers, level, base))
    >= layers[level + 1].sum(top => force_of(layers, level + 1, top))

  below = layers[level]
  sum_by_rows_or_columns(
    below,
    layers[level + 1],
    (base, top) => share_of(
      force_of(layers, level + 1, top),
      shared_area(top, base),
      area_on(top, below),
    ),
    base => load_on(layers, level, base),
    top => passed_down(force_of(layers, level + 1, top), top, below, area_on(top, below)),
  )
  prove every top in layers[level + 1] {
    passed_down(force_of(layers, level + 1, top), top, below, area_on(top, below))
      >= force_of(layers, level + 1, top)
  } by {
    shares_cover_force(force_of(layers, level + 1, top), top, below, area_on(top, below))
  }
}

proof fn shares_cover_force(force: Int, top: Rect, below: [Rect], support: Int) {
  require support > 0
  claim passed_down(force, top, below, support) * support >= force * area_on(top, below)

  if below.size > 0 {
    shares_cover_force(force, top, below[..below.size - 1], support)
  }
}

// Each layer has the same cartons as the other's, in any order.
pub spec fn is_reordering(layers: [Layer], other: [Layer]) -> Bool {
  layers.size == other.size
    and every level in 0..layers.size { is_permutation(layers[level], other[level]) }
}

pub proof fn same_load_in_any_order(layers: [Layer], other: [Layer], level: Int, base: Rect) {
  require is_reordering(layers, other)
  decreases layers.size - level
  claim load_on(layers, level, base) == load_on(other, level, base)

  if 0 <= level < layers.size - 1 {
    prove every top in layers[level + 1] {
      load_on(layers, level + 1, top) == load_on(other, level + 1, top)
        and area_on(top, layers[level]) == area_on(top, other[level])
    } by {
      same_load_in_any_order(layers, other, level + 1, top)
      permutation_sum(layers[level], other[level], below => shared_area(top, below))
    }

    load_is_shares(layers, level, base)
    sum_same(
      layers[level + 1],
      top => share_from(layers, level + 1, top, base),
      top => share_from(other, level + 1, top, base),
    )
    permutation_sum(
      layers[level + 1],
      other[level + 1],
      top => share_from(other, level + 1, top, base),
    )
  }
}

// What a carton in the layer at `level` passes down to a base.
pub spec fn share_from(layers: [Layer], level: Int, top: Rect, base: Rect) -> Int {
  if not 1 <= level < layers.size { return 0 }
  share_of(force_of(layers, level, top), shared_area(top, base), area_on(top, layers[level - 1]))
}

proof fn load_is_shares(layers: [Layer], level: Int, base: Rect) {
  require 0 <= level < layers.size - 1
  claim load_on(layers, level, base)
    == layers[level + 1].sum(top => share_from(layers, level + 1, top, base))
}
