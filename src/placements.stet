// The order in which a stack is built. The machine's list and the packers' sheets both follow it.
import ./geometry { Layer, Rect }
import ./stack { Stack, are_apart }

// One carton. `z` is the height of its base above the deck, and `at` is its place in its layer.
pub data Placement { level: Size, at: Size, base: Rect, z: Int }

spec fn is_from(step: Placement, stack: Stack) -> Bool {
  step.level < stack.layers.size
    and step.at < stack.layers[step.level].size
    and step.base == stack.layers[step.level][step.at]
    and step.z == step.level * stack.carton.height
}

spec fn comes_before(a: Placement, b: Placement) -> Bool {
  a.level < b.level or (a.level == b.level and a.at < b.at)
}

pub fn in_order(stack: Stack) -> List<Placement> {
  // Every carton of the stack is listed, and only once.
  claim result.size == stack.layers.sum(layer => layer.size)
  claim every step in result { is_from(step, stack) }
  claim every j in 0..result.size {
    every i in 0..j { comes_before(result[i], result[j]) }
  }

  // Nothing is placed before the cartons beneath it.
  claim every j in 0..result.size {
    every i in 0..j { result[i].z <= result[j].z }
  }

  // No carton is put where one already is, or above the height limit.
  claim every j in 0..result.size {
    every i in 0..j {
      result[i].z + stack.carton.height <= result[j].z or are_apart(result[i].base, result[j].base)
    }
  }

  claim every step in result {
    stack.pallet.deck_height + step.z + stack.carton.height <= stack.pallet.max_height
  }

  var steps = List<Placement>()
  for level, layer in stack.layers {
    for at, base in layer {
      invariant every step in steps {
        is_from(step, stack) and (step.level < level or (step.level == level and step.at < at))
      }

      invariant every j in 0..steps.size {
        every i in 0..j { comes_before(steps[i], steps[j]) }
      }

      steps.push(Placement { level, at, base, z: level * stack.carton.height })
    }
  }

  steps
}

// Whether `near` would be in the way of someone at the front right who is placing `far`.
fn blocks(near: Rect, far: Rect) -> Bool { far.x < near.right() and far.back() > near.y }

// Orders a layer from the back left corner to the front right, so that no carton has to be fitted
// in behind another. Rectangles that don't overlap always have such an order.
pub fn far_corner_first(layer: [Rect]) -> Layer {
  claim is_permutation(result, layer)

  var waiting = layer.sorted_by(base => (-base.back(), base.x))
  var behind = waiting.map(near => layer.count(far => far != near and blocks(near, far)))
  var ordered = Layer()
  while not waiting.is_empty() {
    invariant is_permutation(ordered + waiting, layer)

    next = behind.find(0) else panic("cartons that don't overlap can't block each other in a ring")
    placed = waiting.remove(next)
    _ = behind.remove(next)
    for at, near in waiting {
      if blocks(near, placed) { behind[at] -= 1 }
    }

    ordered.push(placed)
  }

  ordered
}
