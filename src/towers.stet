// Which of a stack's cartons hold together. A tower is a whole group of cartons that are joined by
// ties, so a carton with no tie isn't one.
import graph
import ./geometry { Layer, Rect, shared_area }
import ./goods { Carton }

// Cartons are numbered from 0, layer by layer from the deck up.
data Tie { lower: Size, upper: Size }

spec fn carton_number(layers: [Layer], level: Int, at: Int) -> Int {
  if 0 <= level <= layers.size { layers[..level].sum(layer => layer.size) + at } else { 0 }
}

// They share at least a tenth of the square of the base's shorter side.
spec fn are_tied(base: Rect, top: Rect, carton: Carton) -> Bool {
  10 * shared_area(top, base) >= min(carton.length, carton.width) * min(carton.length, carton.width)
}

spec fn Tie.is_between(self, layers: [Layer], level: Int, under: Int, at: Int) -> Bool {
  @lower == carton_number(layers, level, under) and @upper == carton_number(layers, level + 1, at)
}

spec fn Tie.is_real(self, layers: [Layer], carton: Carton) -> Bool {
  any level in 0..layers.size - 1 {
    any under, base in layers[level] {
      any at, top in layers[level + 1] {
        are_tied(base, top, carton) and @is_between(layers, level, under, at)
      }
    }
  }
}

// Every tie between this level and the next is among these.
spec fn has_ties_above(ties: [Tie], layers: [Layer], level: Int, carton: Carton) -> Bool {
  0 <= level < layers.size - 1 and every under, base in layers[level] {
    every at, top in layers[level + 1] {
      if are_tied(base, top, carton) {
        any tie in ties { tie.is_between(layers, level, under, at) }
      }
    }
  }
}

// Whether these ties lead from one carton to the other, either without the last or through it.
spec fn are_joined(ties: [Tie], a: Int, b: Int) -> Bool {
  last = ties.last() else return a == b
  rest = ties[..ties.size - 1]
  are_joined(rest, a, b)
    or (are_joined(rest, a, last.lower) and are_joined(rest, last.upper, b))
    or (are_joined(rest, a, last.upper) and are_joined(rest, last.lower, b))
}

spec fn is_in_tower(ties: [Tie], cartons: Int, number: Int) -> Bool {
  any other in 0..cartons { other != number and are_joined(ties, number, other) }
}

// It's joined to a later carton, and to no earlier one. Each tower has just one such carton.
spec fn starts_tower(ties: [Tie], cartons: Int, number: Int) -> Bool {
  (any later in number + 1..cartons { are_joined(ties, number, later) })
    and every earlier in 0..number { not are_joined(ties, earlier, number) }
}

spec fn towers_of(ties: [Tie], cartons: Int) -> Int {
  range_list(0, cartons).count(number => starts_tower(ties, cartons, number))
}

pub fn count(layers: [Layer], carton: Carton) -> Size {
  claim result == towers_of(groups_in(layers, carton).ties, layers.sum(layer => layer.size))

  groups_in(layers, carton).count_towers(layers.sum(layer => layer.size))
}

// Cartons, grouped by the ties so far. Those are kept only for the proof, since thin cartons that
// cross can have hundreds each.
type Groups { sets: graph.UnionFind, ties: ProofOnly<List<Tie>> }
  claim every a: Int {
    every b: Int {
      (@sets.smallest_in_set(a) == @sets.smallest_in_set(b)) == are_joined(@ties, a, b)
    }
  }

fn Groups.join(edit self, tie: Tie) {
  claim @ties == old @ties + [tie]

  _ = @sets.union(tie.lower, tie.upper)
  @ties = proof_only(@ties + [tie])
}

fn Groups.count_towers(self, cartons: Size) -> Size {
  claim result == towers_of(@ties, cartons)

  // With fewer than two towers, all the cartons that have a tie hold together.
  claim if result < 2 {
    every a in 0..cartons {
      every b in 0..cartons {
        if is_in_tower(@ties, cartons, a) and is_in_tower(@ties, cartons, b) {
          are_joined(@ties, a, b)
        }
      }
    }
  }

  firsts = @sets.labels(cartons)
  var starts = List.filled(cartons, false)
  for number, first in firsts {
    invariant every at in 0..cartons {
      starts[at] == any later in at + 1..number { firsts[later] == at }
    }

    if first != number { starts[first] = true }
  }

  prove every at in 0..cartons { starts[at] == starts_tower(@ties, cartons, at) }
  prove every at in 0..cartons {
    if is_in_tower(@ties, cartons, at) { starts[firsts[at]] }
  }

  starts.count(is_start => is_start)
}

fn groups_in(layers: [Layer], carton: Carton) -> Groups {
  // No tie is missed, and none is made up.
  claim every level in 0..layers.size - 1 { has_ties_above(result.ties, layers, level, carton) }
  claim every tie in result.ties { tie.is_real(layers, carton) }

  var groups = Groups { sets: graph.UnionFind(), ties: proof_only([]) }, first = 0
  var places = List<(Size, Size)>(), places_before = List<(Size, Size)>()
  for level in 0..layers.size - 1 {
    invariant first == carton_number(layers, level, 0)
    invariant every done in 0..level { has_ties_above(groups.ties, layers, done, carton) }
    invariant every tie in groups.ties { tie.is_real(layers, carton) }
    invariant level < 1 or are_tied_places(places, layers[level - 1], layers[level], carton)
    invariant level < 2
      or are_tied_places(places_before, layers[level - 2], layers[level - 1], carton)

    // Comparing two layers of small cartons is slow, so a pair that repeats is only compared once.
    swap(edit places, edit places_before)
    (below, above) = (layers[level], layers[level + 1])
    repeats = level >= 2 and below == layers[level - 2] and above == layers[level - 1]
    if not repeats { places = tied_places(below, above, carton) }

    next = first + below.size
    spec before = groups.ties
    for done, (under, at) in places {
      invariant groups.ties
        == before
          + places[..done].map(place => Tie { lower: first + place.0, upper: next + place.1 })

      groups.join(Tie { lower: first + under, upper: next + at })
    }

    first = next
  }

  groups
}

// These are all the ties between two layers, and nothing else.
spec fn are_tied_places(
  places: [(Size, Size)],
  below: [Rect],
  above: [Rect],
  carton: Carton,
) -> Bool {
  (every place in places {
    place.0 < below.size
      and place.1 < above.size
      and are_tied(below[place.0], above[place.1], carton)
  })
    and every under, base in below {
      every at, top in above {
        if are_tied(base, top, carton) {
          any place in places { place.0 == under and place.1 == at }
        }
      }
    }
}

// Each pair is a place in the layer below, and one in the layer above.
fn tied_places(below: [Rect], above: [Rect], carton: Carton) -> List<(Size, Size)> {
  claim are_tied_places(result, below, above, carton)

  var places = List<(Size, Size)>()
  for at, top in above {
    for under, base in below {
      if carton.is_tied_by(shared_area(top, base)) { places.push((under, at)) }
    }
  }

  places
}
