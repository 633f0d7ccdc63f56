// How weight travels down a stack. A carton passes its own weight, and all that it carries, to the
// cartons beneath it, in proportion to the area of contact.
//
// A load is counted in parts of a carton's weight, with one part for each square millimeter of the
// base. In grams, the shares of layers that cover each other exactly would have to be rounded up,
// and a carton that's rated for exactly three more would be refused the third.
part proofs/load

import ./geometry { Layer, Rect, area_on, shared_area }
import ./goods { Carton }

// The load on a base in the layer at `level`.
pub spec fn load_on(layers: [Layer], level: Int, base: Rect) -> Int {
  decreases layers.size - level
  claim result >= 0

  if not 0 <= level < layers.size - 1 { return 0 }
  layers[level + 1].sum(top => {
    share_of(
      top.size_x * top.size_y + load_on(layers, level + 1, top),
      shared_area(top, base),
      area_on(top, layers[level]),
    )
  })
}

// It's rounded up, so that a load is never understated.
pub spec fn share_of(force: Int, contact: Int, support: Int) -> Int {
  if contact <= 0 or support <= 0 { 0 } else { (force * contact).ceil_div(support) }
}

pub spec fn are_loads_of(loads: [List<Int>], layers: [Layer]) -> Bool {
  loads.size == layers.size
    and every level in 0..layers.size { are_loads_at(loads[level], layers, level) }
}

pub spec fn are_loads_at(loads: [Int], layers: [Layer], level: Int) -> Bool {
  0 <= level < layers.size
    and loads.size == layers[level].size
    and every at in 0..loads.size { loads[at] == load_on(layers, level, layers[level][at]) }
}

// The most that a carton may carry.
pub fn rated(carton: Carton) -> Int { carton.max_load * carton.base_area() / carton.weight }

// The part of a carton's `force` that goes through one area of contact.
pub fn share(force: Int, contact: Int, support: Int) -> Int {
  require contact > 0, support > 0
  claim result == share_of(force, contact, support)

  // The search spends most of its time here, and the product nearly always fits.
  if force.checked_mul(contact) is some(product) { return product.ceil_div(support) }
  force.mul_div(contact, support, :ceiling) else panic("a share is no more than the whole")
}

// The load on every carton, layer by layer.
pub fn loads_of(layers: [Layer]) -> List<List<Int>> {
  claim are_loads_of(result, layers)

  var loads = List.filled_by(layers.size, _ => List<Int>())
  for level in reverse 0..layers.size {
    loads[level] = if level == layers.size - 1 {
      List.filled(layers[level].size, 0)
    } else {
      loads_at(layers, level, loads[level + 1])
    }
  }

  loads
}

fn loads_at(layers: [Layer], level: Size, above: [Int]) -> List<Int> {
  proved require are_loads_at(above, layers, level + 1)
  claim are_loads_at(result, layers, level)

  supports = layers[level + 1].map(top => top.area_resting_on(layers[level]))
  var loads = List<Int>()
  for at, base in layers[level] {
    invariant loads.size == at

    var total = 0
    for index, top in layers[level + 1] {
      invariant total == layers[level + 1][..index].sum(done => {
        share_of(
          done.size_x * done.size_y + load_on(layers, level + 1, done),
          shared_area(done, base),
          area_on(done, layers[level]),
        )
      })

      contact = shared_area(top, base)
      if contact > 0 {
        total += share(top.area() + above[index], contact, supports[index])
      }
    }

    loads.push(total)
  }

  loads
}

// A mistake in the rule for sharing could make weight vanish on its way down. It doesn't: a layer
// carries at least the weight of all the cartons above it.
pub proof fn no_weight_is_lost(layers: [Layer], level: Int) {
  require 0 <= level < layers.size
  require every upper in 1..layers.size {
    every top in layers[upper] { area_on(top, layers[upper - 1]) > 0 }
  }

  decreases layers.size - level
  claim layers[level].sum(base => load_on(layers, level, base))
    >= layers[level + 1..].sum(layer => layer.sum(top => top.size_x * top.size_y))

  if level < layers.size - 1 {
    no_weight_is_lost(layers, level + 1)
    layer_passes_all_down(layers, level)
  }
}
