// Which of a stack's cartons hold together. A tower is a whole group of cartons that are joined by
// ties, so a carton with no tie isn't one.
import graph
import ./geometry { Layer, Rect, shared_area }
import ./goods { Carton }

// Cartons are numbered from 0, layer by layer from the deck up.
data Tie { lower: Size, upper: Size }

pub fn count(layers: [Layer], carton: Carton) -> Size {
  one_from_each_tower(ties_in(layers, carton)).size
}

fn ties_in(layers: [Layer], carton: Carton) -> List<Tie> {
  var ties = List<Tie>(), first = 0
  for level, places in tied_places_by_level(layers, carton) {
    next = first + layers[level].size
    for (under, at) in places { ties.push(Tie { lower: first + under, upper: next + at }) }
    first = next
  }

  ties
}

// Comparing two layers of small cartons is slow, so a pair that repeats is only compared once.
fn tied_places_by_level(layers: [Layer], carton: Carton) -> List<List<(Size, Size)>> {
  var found = List<List<(Size, Size)>>()
  for level in 0..layers.size - 1 {
    (below, above) = (layers[level], layers[level + 1])
    repeats = level >= 2 and below == layers[level - 2] and above == layers[level - 1]
    found.push(if repeats { found[level - 2] } else { tied_places(below, above, carton) })
  }

  found
}

// Each pair is a place in the layer below, and one in the layer above.
fn tied_places(below: [Rect], above: [Rect], carton: Carton) -> List<(Size, Size)> {
  var places = List<(Size, Size)>()
  for at, top in above {
    for under, base in below {
      if carton.is_tied_by(shared_area(top, base)) { places.push((under, at)) }
    }
  }

  places
}

fn one_from_each_tower(ties: [Tie]) -> Set<Size> {
  var groups = graph.UnionFind()
  for tie in ties { _ = groups.union(tie.lower, tie.upper) }

  var firsts = Set<Size>()
  for tie in ties { firsts.add(groups.find(tie.lower)) }
  firsts
}
