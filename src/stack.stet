// The rules of a safe stack, and the only way to make a Stack. The planner may propose anything,
// but what's drawn or sent to the machine has passed the check here.
part proofs/stack

import ./geometry { Layer, Rect, area_on, deck, shared_area }
import ./goods { Carton, Pallet }
import ./load

// Layers are listed from the deck up. Each stands directly on the one before it.
pub type Stack {
  pub readonly carton: Carton,
  pub readonly pallet: Pallet,
  pub readonly layers: List<Layer>,
  loads: List<List<Int>>,
}
  claim every layer in @layers { has_only(layer, @carton) }
  claim every layer in @layers { has_no_overlap(layer) }
  claim every layer in @layers { is_within_overhang(layer, @pallet) }
  claim is_within_height(@layers, @carton, @pallet)
  claim is_within_weight(@layers, @carton, @pallet)
  claim is_supported(@layers, @pallet)
  claim is_more_than_half_supported(@layers, @pallet)
  claim is_within_rating(@layers, @carton)
  claim load.are_loads_of(@loads, @layers)

pub type Violation = wrong_size | overlap | overhang | too_tall | too_heavy | unsupported | crushed

pub spec fn has_only(layer: [Rect], carton: Carton) -> Bool {
  every base in layer {
    (base.size_x == carton.length and base.size_y == carton.width)
      or (base.size_x == carton.width and base.size_y == carton.length)
  }
}

pub spec fn are_apart(a: Rect, b: Rect) -> Bool {
  a.x + a.size_x <= b.x or b.x + b.size_x <= a.x or a.y + a.size_y <= b.y or b.y + b.size_y <= a.y
}

pub spec fn has_no_overlap(layer: [Rect]) -> Bool {
  every i in 0..layer.size {
    every j in 0..i { are_apart(layer[i], layer[j]) }
  }
}

pub spec fn is_within_overhang(layer: [Rect], pallet: Pallet) -> Bool {
  every base in layer {
    base.x >= -pallet.overhang
      and base.x + base.size_x <= pallet.length + pallet.overhang
      and base.y >= -pallet.overhang
      and base.y + base.size_y <= pallet.width + pallet.overhang
  }
}

spec fn is_within_height(layers: [Layer], carton: Carton, pallet: Pallet) -> Bool {
  pallet.deck_height + layers.size * carton.height <= pallet.max_height
}

spec fn is_within_weight(layers: [Layer], carton: Carton, pallet: Pallet) -> Bool {
  if pallet.max_cargo is some(limit) {
    layers.sum(layer => layer.size) * carton.weight <= limit
  } else {
    true
  }
}

spec fn area_under(layers: [Layer], level: Int, base: Rect, pallet: Pallet) -> Int {
  if 0 < level <= layers.size {
    area_on(base, layers[level - 1])
  } else {
    shared_area(base, deck(pallet))
  }
}

spec fn is_supported(layers: [Layer], pallet: Pallet) -> Bool {
  every level, layer in layers {
    every base in layer {
      100 * area_under(layers, level, base, pallet)
        >= pallet.min_support * base.size_x * base.size_y
    }
  }
}

// Whatever the customer asks for. Any line through the middle of a base cuts it in half, so with
// more than half supported there's support on both sides of that line, and the carton can't tip.
spec fn is_more_than_half_supported(layers: [Layer], pallet: Pallet) -> Bool {
  every level, layer in layers {
    every base in layer {
      2 * area_under(layers, level, base, pallet) > base.size_x * base.size_y
    }
  }
}

pub spec fn is_within_rating(layers: [Layer], carton: Carton) -> Bool {
  every level, layer in layers {
    every base in layer {
      load.load_on(layers, level, base) * carton.weight
        <= carton.max_load * carton.length * carton.width
    }
  }
}

pub spec fn keeps_every_rule(layers: [Layer], carton: Carton, pallet: Pallet) -> Bool {
  (every layer in layers { has_only(layer, carton) })
    and (every layer in layers { has_no_overlap(layer) })
    and (every layer in layers { is_within_overhang(layer, pallet) })
    and is_within_height(layers, carton, pallet)
    and is_within_weight(layers, carton, pallet)
    and is_supported(layers, pallet)
    and is_within_rating(layers, carton)
}

// The rules that one layer has to keep, wherever it is in a stack.
pub spec fn is_layer_of(layer: [Rect], carton: Carton, pallet: Pallet) -> Bool {
  has_only(layer, carton) and has_no_overlap(layer) and is_within_overhang(layer, pallet)
}

pub spec fn rests_on_deck(base: Rect, pallet: Pallet) -> Bool {
  100 * shared_area(base, deck(pallet)) >= pallet.min_support * base.size_x * base.size_y
}

pub spec fn rests_on(base: Rect, below: [Rect], pallet: Pallet) -> Bool {
  100 * area_on(base, below) >= pallet.min_support * base.size_x * base.size_y
}

// There's somewhere on the deck where one carton could stand, if it's low and light enough.
pub spec fn has_a_place(carton: Carton, pallet: Pallet) -> Bool {
  any base: Rect {
    is_layer_of([base], carton, pallet) and rests_on_deck(base, pallet)
  }
}

// All the rules but the limits on height and weight.
pub spec fn is_stable(layers: [Layer], carton: Carton, pallet: Pallet) -> Bool {
  (every layer in layers { is_layer_of(layer, carton, pallet) })
    and is_supported(layers, pallet)
    and is_within_rating(layers, carton)
}

pub fn Stack.checked(carton: Carton, pallet: Pallet, take layers: List<Layer>) -> Stack {
  claim succeeds == keeps_every_rule(old layers, carton, pallet)
  claim if succeeds {
    result.carton == carton and result.pallet == pallet and result.layers == old layers
  }

  if not layers.all(layer => layer.all(base => is_base_of(carton, base))) {
    fail Violation.wrong_size
  }

  if layers.any(layer => has_overlap(layer)) { fail Violation.overlap }
  if layers.any(layer => layer.any(base => sticks_out(base, pallet))) { fail Violation.overhang }
  if pallet.deck_height + layers.size * carton.height > pallet.max_height {
    fail Violation.too_tall
  }

  if pallet.max_cargo is some(limit) and count(layers) * carton.weight > limit {
    fail Violation.too_heavy
  }

  if not has_support(layers, pallet) { fail Violation.unsupported }

  loads = load.loads_of(layers)
  if not can_carry(carton, layers, loads) { fail Violation.crushed }

  Stack { carton, pallet, layers, loads }
}

fn is_base_of(carton: Carton, base: Rect) -> Bool {
  size = (base.size_x, base.size_y)
  size == (carton.length, carton.width) or size == (carton.width, carton.length)
}

fn has_overlap(layer: [Rect]) -> Bool {
  claim result == not has_no_overlap(layer)

  for i, base in layer {
    for j in 0..i {
      if shared_area(base, layer[j]) > 0 { return true }
    }
  }

  false
}

fn sticks_out(base: Rect, pallet: Pallet) -> Bool { base.overhang(pallet) > pallet.overhang }

fn has_support(layers: [Layer], pallet: Pallet) -> Bool {
  claim result == is_supported(layers, pallet)

  for level, layer in layers {
    for base in layer {
      if not pallet.is_enough_support(support(layers, level, base, pallet), base.area()) {
        return false
      }
    }
  }

  true
}

// The area of a base that rests on the deck or on the layer beneath.
fn support(layers: [Layer], level: Size, base: Rect, pallet: Pallet) -> Int {
  require level < layers.size
  claim result == area_under(layers, level, base, pallet)

  if level == 0 { return shared_area(base, deck(pallet)) }
  base.area_resting_on(layers[level - 1])
}

fn can_carry(carton: Carton, layers: [Layer], loads: [List<Int>]) -> Bool {
  proved require load.are_loads_of(loads, layers)
  claim result == is_within_rating(layers, carton)

  limit = load.rated(carton)
  for level, layer in layers {
    for at in 0..layer.size {
      if loads[level][at] > limit { return false }
    }
  }

  true
}

pub fn count(layers: [Layer]) -> Int { layers.sum(layer => layer.size) }

pub fn Stack.count(self) -> Int { count(@layers) }

// From the floor to the top of the highest carton.
pub fn Stack.height(self) -> Int { @pallet.deck_height + @layers.size * @carton.height }

// In grams, without the pallet.
pub fn Stack.weight(self) -> Int { @count() * @carton.weight }

// What one carton carries, rounded up to a gram.
pub fn Stack.load_in_grams(self, level: Size, at: Size) -> Int {
  require level < @layers.size, at < @layers[level].size
  claim 0 <= result <= @carton.max_load

  // The load is never understated, and is overstated by less than a gram.
  claim (result - 1) * @carton.length * @carton.width
    < load.load_on(@layers, level, @layers[level][at]) * @carton.weight
    <= result * @carton.length * @carton.width

  (@loads[level][at] * @carton.weight).ceil_div(@carton.base_area())
}

// The share of one carton's base that's supported, rounded down.
pub fn Stack.support_percent(self, level: Size, at: Size) -> Int {
  require level < @layers.size, at < @layers[level].size
  claim result >= @pallet.min_support

  // The support is never overstated, and is understated by less than one percent.
  claim result * @carton.length * @carton.width
    <= 100 * area_under(@layers, level, @layers[level][at], @pallet)
    < (result + 1) * @carton.length * @carton.width

  base = @layers[level][at]
  100 * support(@layers, level, base, @pallet) / base.area()
}

// However the load is shared out, the bottom layer never holds up more than its ratings add up to.
pub proof fn bottom_layer_is_not_crushed(stack: Stack) {
  require stack.layers.size > 0
  claim stack.layers[1..].sum(layer => layer.size) * stack.carton.weight
    <= stack.layers[0].size * stack.carton.max_load

  layers = stack.layers
  carton = stack.carton
  load.no_weight_is_lost(layers, 0)
  area_by_count(layers[1..], carton)
  total_within_ratings(layers, layers[0], carton)
}

// The machine is never told that a layer carries less than the weight of the cartons above it.
pub proof fn listed_loads_cover_the_weight(stack: Stack, level: Size, listed: [Int]) {
  require level < stack.layers.size, listed.size == stack.layers[level].size
  require every at, grams in listed { grams == stack.load_in_grams(level, at) }
  claim listed.sum() >= stack.layers[level + 1..].sum(layer => layer.size) * stack.carton.weight

  load.no_weight_is_lost(stack.layers, level)
  area_by_count(stack.layers[level + 1..], stack.carton)
  total_within_listed(stack.layers, level, stack.layers[level], listed, stack.carton)
}
