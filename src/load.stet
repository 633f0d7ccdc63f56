// How weight travels down a stack. A carton passes its own weight, and all that it carries, to the
// cartons beneath it, in proportion to the area of contact.
//
// A load is counted in parts of a carton's weight, with one part for each square millimeter of the
// base. In grams, the shares of layers that cover each other exactly would have to be rounded up,
// and a carton that's rated for exactly three more would be refused the third.
import ./geometry { Layer, Rect, area_on, shared_area }
import ./goods { Carton }

// The load on a base in the layer at `level`.
pub spec fn load_on(layers: [Layer], level: Int, base: Rect) -> Int {
  decreases layers.size - level
  claim result >= 0

  if not 0 <= level < layers.size - 1 { return 0 }
  layers[level + 1].sum(top => {
    share_of(
      top.size_x * top.size_y + load_on(layers, level + 1, top),
      shared_area(top, base),
      area_on(top, layers[level]),
    )
  })
}

// It's rounded up, so that a load is never understated.
pub spec fn share_of(force: Int, contact: Int, support: Int) -> Int {
  if contact <= 0 or support <= 0 { 0 } else { (force * contact).ceil_div(support) }
}

pub spec fn are_loads_of(loads: [List<Int>], layers: [Layer]) -> Bool {
  loads.size == layers.size
    and every level in 0..layers.size { are_loads_at(loads[level], layers, level) }
}

pub spec fn are_loads_at(loads: [Int], layers: [Layer], level: Int) -> Bool {
  0 <= level < layers.size
    and loads.size == layers[level].size
    and every at in 0..loads.size { loads[at] == load_on(layers, level, layers[level][at]) }
}

// The most that a carton may carry.
pub fn rated(carton: Carton) -> Int { carton.max_load * carton.base_area() / carton.weight }

// The part of a carton's `force` that goes through one area of contact.
pub fn share(force: Int, contact: Int, support: Int) -> Int {
  require contact > 0, support > 0
  claim result == share_of(force, contact, support)

  // The search spends most of its time here, and the product nearly always fits.
  if force.checked_mul(contact) is some(product) { return product.ceil_div(support) }
  force.mul_div(contact, support, :ceiling) else panic("a share is no more than the whole")
}

// The load on every carton, layer by layer.
pub fn loads_of(layers: [Layer]) -> List<List<Int>> {
  claim are_loads_of(result, layers)

  var loads = List.filled_by(layers.size, _ => List<Int>())
  for level in reverse 0..layers.size {
    loads[level] = if level == layers.size - 1 {
      List.filled(layers[level].size, 0)
    } else {
      loads_at(layers, level, loads[level + 1])
    }
  }

  loads
}

fn loads_at(layers: [Layer], level: Size, above: [Int]) -> List<Int> {
  proved require are_loads_at(above, layers, level + 1)
  claim are_loads_at(result, layers, level)

  supports = layers[level + 1].map(top => top.area_resting_on(layers[level]))
  var loads = List<Int>()
  for at, base in layers[level] {
    invariant loads.size == at

    var total = 0
    for index, top in layers[level + 1] {
      invariant total == layers[level + 1][..index].sum(done => {
        share_of(
          done.size_x * done.size_y + load_on(layers, level + 1, done),
          shared_area(done, base),
          area_on(done, layers[level]),
        )
      })

      contact = shared_area(top, base)
      if contact > 0 {
        total += share(top.area() + above[index], contact, supports[index])
      }
    }

    loads.push(total)
  }

  loads
}

// A mistake in the rule for sharing could make weight vanish on its way down. It doesn't: a layer
// carries at least the weight of all the cartons above it.
pub proof fn no_weight_is_lost(layers: [Layer], level: Int) {
  require 0 <= level < layers.size
  require every upper in 1..layers.size {
    every top in layers[upper] { area_on(top, layers[upper - 1]) > 0 }
  }

  decreases layers.size - level
  claim layers[level].sum(base => load_on(layers, level, base))
    >= layers[level + 1..].sum(layer => layer.sum(top => top.size_x * top.size_y))

  if level < layers.size - 1 {
    no_weight_is_lost(layers, level + 1)
    layer_passes_all_down(layers, level)
  }
}

spec fn force_of(layers: [Layer], level: Int, top: Rect) -> Int {
  top.size_x * top.size_y + load_on(layers, level, top)
}

spec fn passed_down(force: Int, top: Rect, below: [Rect], support: Int) -> Int {
  below.sum(base => share_of(force, shared_area(top, base), support))
}

proof fn layer_passes_all_down(layers: [Layer], level: Int) {
  require 0 <= level < layers.size - 1
  require every top in layers[level + 1] { area_on(top, layers[level]) > 0 }
  claim layers[level].sum(base => load_on(layers, level, base))
    >= layers[level + 1].sum(top => force_of(layers, level + 1, top))

  below = layers[level]
  sum_by_rows_or_columns(
    below,
    layers[level + 1],
    (base, top) => share_of(
      force_of(layers, level + 1, top),
      shared_area(top, base),
      area_on(top, below),
    ),
    base => load_on(layers, level, base),
    top => passed_down(force_of(layers, level + 1, top), top, below, area_on(top, below)),
  )
  prove every top in layers[level + 1] {
    passed_down(force_of(layers, level + 1, top), top, below, area_on(top, below))
      >= force_of(layers, level + 1, top)
  } by {
    shares_cover_force(force_of(layers, level + 1, top), top, below, area_on(top, below))
  }
}

proof fn shares_cover_force(force: Int, top: Rect, below: [Rect], support: Int) {
  require support > 0
  claim passed_down(force, top, below, support) * support >= force * area_on(top, below)

  if below.size > 0 {
    shares_cover_force(force, top, below[..below.size - 1], support)
  }
}

// Each layer has the same cartons as the other's, in any order.
pub spec fn is_reordering(layers: [Layer], other: [Layer]) -> Bool {
  layers.size == other.size
    and every level in 0..layers.size { is_permutation(layers[level], other[level]) }
}

pub proof fn same_load_in_any_order(layers: [Layer], other: [Layer], level: Int, base: Rect) {
  require is_reordering(layers, other)
  decreases layers.size - level
  claim load_on(layers, level, base) == load_on(other, level, base)

  if 0 <= level < layers.size - 1 {
    prove every top in layers[level + 1] {
      load_on(layers, level + 1, top) == load_on(other, level + 1, top)
        and area_on(top, layers[level]) == area_on(top, other[level])
    } by {
      same_load_in_any_order(layers, other, level + 1, top)
      permutation_sum(layers[level], other[level], below => shared_area(top, below))
    }

    load_is_shares(layers, level, base)
    sum_same(
      layers[level + 1],
      top => share_from(layers, level + 1, top, base),
      top => share_from(other, level + 1, top, base),
    )
    permutation_sum(
      layers[level + 1],
      other[level + 1],
      top => share_from(other, level + 1, top, base),
    )
  }
}

// What a carton in the layer at `level` passes down to a base.
pub spec fn share_from(layers: [Layer], level: Int, top: Rect, base: Rect) -> Int {
  if not 1 <= level < layers.size { return 0 }
  share_of(force_of(layers, level, top), shared_area(top, base), area_on(top, layers[level - 1]))
}

proof fn load_is_shares(layers: [Layer], level: Int, base: Rect) {
  require 0 <= level < layers.size - 1
  claim load_on(layers, level, base)
    == layers[level + 1].sum(top => share_from(layers, level + 1, top, base))
}
