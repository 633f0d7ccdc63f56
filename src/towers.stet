// Which of a stack's cartons hold together. A tower is a whole group of cartons that are joined by
// ties, so a carton with no tie isn't one.
import graph
import ./geometry { Layer, Rect, shared_area }
import ./goods { Carton }

// Cartons are numbered from 0, layer by layer from the deck up.
pub data Tie { lower: Size, upper: Size }

// Whether these ties lead from one carton to the other, either without the last or through it.
spec fn are_joined(ties: [Tie], a: Int, b: Int) -> Bool {
  last = ties.last() else return a == b
  rest = ties[..ties.size - 1]
  are_joined(rest, a, b)
    or (are_joined(rest, a, last.lower) and are_joined(rest, last.upper, b))
    or (are_joined(rest, a, last.upper) and are_joined(rest, last.lower, b))
}

// Every tower has a tie, and is counted at its first.
pub spec fn towers_of(ties: [Tie]) -> Int {
  range_list(0, ties.size).count(at => is_first_in_tower(ties, at))
}

spec fn is_first_in_tower(ties: [Tie], at: Int) -> Bool {
  0 <= at < ties.size
    and every earlier in 0..at { not are_joined(ties, ties[earlier].lower, ties[at].lower) }
}

pub fn count(ties: [Tie]) -> Size {
  claim result == towers_of(ties)

  // With fewer than two towers, all the cartons that have a tie hold together.
  claim if result < 2 {
    every one in ties {
      every other in ties { are_joined(ties, one.lower, other.lower) }
    }
  }

  var groups = graph.UnionFind()
  for done, tie in ties {
    invariant every a: Int {
      every b: Int {
        (groups.smallest_in_set(a) == groups.smallest_in_set(b)) == are_joined(ties[..done], a, b)
      }
    }

    _ = groups.union(tie.lower, tie.upper)
  }

  highest = ties.map(tie => tie.lower).max() else return 0
  group_of = groups.labels(highest + 1)
  var seen = Set<Size>()
  for done, tie in ties {
    invariant seen.size == range_list(0, done).count(at => is_first_in_tower(ties, at))
    invariant every group: Size {
      seen.has(group) == any at in 0..done { group_of[ties[at].lower] == group }
    }

    seen.add(group_of[tie.lower])
  }

  seen.size
}

spec fn carton_number(layers: [Layer], level: Int, at: Int) -> Int {
  if 0 <= level <= layers.size { layers[..level].sum(layer => layer.size) + at } else { 0 }
}

// They share at least a tenth of the square of the base's shorter side.
spec fn are_tied(base: Rect, top: Rect, carton: Carton) -> Bool {
  10 * shared_area(top, base) >= min(carton.length, carton.width) * min(carton.length, carton.width)
}

// Every tie between this level and the next is among these.
spec fn has_ties_above(ties: [Tie], layers: [Layer], level: Int, carton: Carton) -> Bool {
  0 <= level < layers.size - 1 and every under, base in layers[level] {
    every at, top in layers[level + 1] {
      if are_tied(base, top, carton) {
        any tie in ties { tie.is_between(layers, level, under, at) }
      }
    }
  }
}

spec fn Tie.is_between(self, layers: [Layer], level: Int, under: Int, at: Int) -> Bool {
  @lower == carton_number(layers, level, under) and @upper == carton_number(layers, level + 1, at)
}

spec fn Tie.is_real(self, layers: [Layer], carton: Carton) -> Bool {
  any level in 0..layers.size - 1 {
    any under, base in layers[level] {
      any at, top in layers[level + 1] {
        are_tied(base, top, carton) and @is_between(layers, level, under, at)
      }
    }
  }
}

pub fn ties_in(layers: [Layer], carton: Carton) -> List<Tie> {
  // No tie is missed, and none is made up.
  claim every level in 0..layers.size - 1 { has_ties_above(result, layers, level, carton) }
  claim every tie in result { tie.is_real(layers, carton) }

  var ties = List<Tie>(), first = 0
  for level, places in tied_places_by_level(layers, carton) {
    invariant first == carton_number(layers, level, 0)
    invariant every done in 0..level { has_ties_above(ties, layers, done, carton) }

    next = first + layers[level].size
    added = places.map(((under, at)) => Tie { lower: first + under, upper: next + at })
    prove has_ties_above(added, layers, level, carton)
    ties.append(added)
    first = next
  }

  ties
}

// These are all the ties between two layers, and nothing else.
spec fn are_tied_places(
  places: [(Size, Size)],
  below: [Rect],
  above: [Rect],
  carton: Carton,
) -> Bool {
  (every place in places {
    place.0 < below.size
      and place.1 < above.size
      and are_tied(below[place.0], above[place.1], carton)
  })
    and every under, base in below {
      every at, top in above {
        if are_tied(base, top, carton) {
          any place in places { place.0 == under and place.1 == at }
        }
      }
    }
}

// Comparing two layers of small cartons is slow, so a pair that repeats is only compared once.
fn tied_places_by_level(layers: [Layer], carton: Carton) -> List<List<(Size, Size)>> {
  claim result.size == max(layers.size - 1, 0)
  claim every level, places in result {
    are_tied_places(places, layers[level], layers[level + 1], carton)
  }

  var found = List<List<(Size, Size)>>()
  for level in 0..layers.size - 1 {
    (below, above) = (layers[level], layers[level + 1])
    repeats = level >= 2 and below == layers[level - 2] and above == layers[level - 1]
    found.push(if repeats { found[level - 2] } else { tied_places(below, above, carton) })
  }

  found
}

// Each pair is a place in the layer below, and one in the layer above.
fn tied_places(below: [Rect], above: [Rect], carton: Carton) -> List<(Size, Size)> {
  claim are_tied_places(result, below, above, carton)

  var places = List<(Size, Size)>()
  for at, top in above {
    for under, base in below {
      if carton.is_tied_by(shared_area(top, base)) { places.push((under, at)) }
    }
  }

  places
}
