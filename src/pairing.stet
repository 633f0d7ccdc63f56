// Two patterns that take turns up a stack: the first at even levels, and the second at odd ones.
// Where they touch is worked out once, so that the planner can try many stacks quickly.
import ./geometry { Layer, shared_area }
import ./goods { Carton, Pallet }
import ./load

data Contact { below: Size, area: Int }

// What one carton would stand on, if the layer beneath were complete.
data Footing { contacts: List<Contact>, support: Int }

pub type Pairing { carton: Carton, footings: [List<Footing>; 2] }

pub fn Pairing.new(carton: Carton, first: Layer, second: Layer) -> Pairing {
  var on_second = List.filled_by(first.size, _ => Footing { contacts: [], support: 0 })
  var on_first = List.filled_by(second.size, _ => Footing { contacts: [], support: 0 })
  for i, one in first {
    for j, other in second {
      area = shared_area(one, other)
      if area == 0 { continue }
      on_second[i].add(j, area)
      on_first[j].add(i, area)
    }
  }

  Pairing { carton, footings: [on_second, on_first] }
}

fn Footing.add(edit self, below: Size, area: Int) {
  @contacts.push(Contact { below, area })
  @support += area
}

pub fn Pairing.layer_size(self, level: Size) -> Size { @footings[level % 2].size }

// How many cartons the first `layers` layers hold.
pub fn Pairing.count(self, layers: Size) -> Int {
  (layers + 1) / 2 * @layer_size(0) + layers / 2 * @layer_size(1)
}

// How many layers this many cartons would complete.
pub fn Pairing.layers_filled_by(self, cartons: Int) -> Int {
  both = @count(2)
  2 * (cartons / both) + if cartons % both >= @layer_size(0) { 1 } else { 0 }
}

pub fn Pairing.all_places(self, level: Size) -> List<Size> {
  List.filled_by(@layer_size(level), at => at)
}

// The places at a level that have enough under them. Every pattern can stand on the deck.
pub fn Pairing.supported_places(self, level: Size, pallet: Pallet) -> List<Size> {
  @all_places(level).filter(at => {
    level == 0 or pallet.is_enough_support(@footings[level % 2][at].support, @carton.base_area())
  })
}

// Whether complete layers below `level` can carry cartons in these places on it.
pub fn Pairing.can_carry(self, level: Size, places: [Size]) -> Bool {
  limit = load.rated(@carton)
  own_weight = @carton.base_area()
  var forces = List.filled(@layer_size(level), 0)
  for at in places { forces[at] = own_weight }

  for upper in reverse 1..level + 1 {
    var loads = List.filled(@layer_size(upper - 1), 0)
    for at, footing in @footings[upper % 2] {
      for contact in footing.contacts {
        loads[contact.below] += load.share(forces[at], contact.area, footing.support)
      }
    }

    if loads.any(carried => carried > limit) { return false }
    for edit carried in loads { carried += own_weight }
    forces = loads
  }

  true
}

// How many complete layers can stand, from one up to `most`.
pub fn Pairing.complete_layers(self, most: Size, pallet: Pallet) -> Size {
  require most >= 1

  var high = most
  for level in reverse 1..min(most, 3) {
    if @supported_places(level, pallet).size < @layer_size(level) { high = level }
  }

  // Most stacks are strong enough, so the search starts at the top.
  var low = 1, layers = high
  while low < high {
    if @can_carry(layers - 1, @all_places(layers - 1)) { low = layers } else { high = layers - 1 }
    layers = (low + high + 1) / 2
  }

  low
}

// Returns the cartons in these places that cross a seam: a tenth of the base or more rests on
// cartons other than the one that holds the most of it.
pub fn Pairing.count_crossing(self, level: Size, places: [Size]) -> Int {
  require level >= 1

  places.count(at => {
    footing = @footings[level % 2][at]
    largest = footing.contacts.map(contact => contact.area).max() else 0
    10 * (footing.support - largest) >= @carton.base_area()
  })
}

pub fn Pairing.least_support(self, level: Size, places: [Size]) -> Int? {
  require level >= 1

  places.map(at => @footings[level % 2][at].support).min()
}

// How many parts the stack would fall into. A seam that runs through both patterns divides it,
// and a sliver of contact doesn't tie it.
pub fn Pairing.count_towers(self) -> Int {
  shorter = min(@carton.length, @carton.width)
  var parents = @all_places(0), towers = parents.size
  for footing in @footings[1] {
    firm = footing.contacts.filter(contact => 10 * contact.area >= shorter * shorter)
    for at in 1..firm.size {
      one = root(edit parents, firm[0].below)
      other = root(edit parents, firm[at].below)
      if one != other {
        parents[other] = one
        towers -= 1
      }
    }
  }

  towers
}

fn root(edit parents: List<Size>, start: Size) -> Size {
  var at = start
  while parents[at] != at {
    parents[at] = parents[parents[at]]
    at = parents[at]
  }

  at
}
