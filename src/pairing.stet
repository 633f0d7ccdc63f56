// Two patterns that take turns up a stack: the first at even levels, and the second at odd ones.
// Where they touch is worked out once, so that the planner can try many stacks quickly.
part proofs/pairing

import ./geometry { Layer, Rect, area_on, shared_area }
import ./goods { Carton, Pallet }
import ./load
import ./stack { has_only, is_within_rating, rests_on }

data Contact { below: Size, area: Int }

// What one carton would stand on, if the layer beneath were complete.
data Footing { contacts: List<Contact>, support: Int }

pub type Pairing {
  pub readonly carton: Carton,
  pub readonly turns: ProofOnly<[Layer; 2]>,
  footings: [List<Footing>; 2],
}
  claim has_only(@turns[0], @carton) and has_only(@turns[1], @carton)
  claim are_footings(@footings[0], @turns[0], @turns[1])
  claim are_footings(@footings[1], @turns[1], @turns[0])

// The complete layer at a level.
pub spec fn Pairing.layer(self, level: Int) -> Layer {
  if level % 2 == 0 { @turns[0] } else { @turns[1] }
}

pub spec fn Pairing.are_places(self, level: Int, places: [Size]) -> Bool {
  (every at in places { at < @layer(level).size }) and places.all_distinct(at => at)
}

pub spec fn Pairing.base_at(self, level: Int, at: Int) -> Rect {
  @layer(level).get(at) else Rect { x: 0, y: 0, size_x: 1, size_y: 1 }
}

// Complete layers below `level`, and cartons in these places on it.
pub spec fn Pairing.stacked(self, level: Int, places: [Size]) -> [Layer] {
  range_list(0, level).map(lower => @layer(lower)) + [places.map(at => @base_at(level, at))]
}

pub spec fn Pairing.cartons_in(self, layers: Int) -> Int {
  (layers + 1) / 2 * @turns[0].size + layers / 2 * @turns[1].size
}

pub spec fn Pairing.supports(self, level: Int, at: Int, pallet: Pallet) -> Bool {
  level == 0 or rests_on(@base_at(level, at), @layer(level - 1), pallet)
}

// Whether this many complete layers all have their support.
pub spec fn Pairing.supports_all(self, layers: Int, pallet: Pallet) -> Bool {
  every level in 1..layers {
    every at in 0..@layer(level).size { @supports(level, at, pallet) }
  }
}

pub fn Pairing.new(carton: Carton, first: Layer, second: Layer) -> Pairing {
  proved require has_only(first, carton), has_only(second, carton)
  claim result.carton == carton and result.turns[0] == first and result.turns[1] == second

  var on_second = List.filled_by(first.size, _ => Footing { contacts: [], support: 0 })
  var on_first = List.filled_by(second.size, _ => Footing { contacts: [], support: 0 })
  for i, one in first {
    invariant on_second.size == first.size and on_first.size == second.size

    for j, other in second {
      invariant every at in 0..first.size {
        on_second[at].is_on(
          first[at],
          second,
          if at < i { second.size } else if at == i { j } else { 0 },
        )
      }

      invariant every at in 0..second.size {
        on_first[at].is_on(second[at], first, if at < j { i + 1 } else { i })
      }

      area = shared_area(one, other)
      prove area == shared_area(other, one)
      if area == 0 { continue }
      on_second[i].add(j, area)
      on_first[j].add(i, area)
    }
  }

  Pairing { carton, turns: proof_only([first, second]), footings: [on_second, on_first] }
}

fn Footing.add(edit self, below: Size, area: Int) {
  @contacts.push(Contact { below, area })
  @support += area
}

pub fn Pairing.layer_size(self, level: Size) -> Size {
  claim result == @layer(level).size

  @footings[level % 2].size
}

// How many cartons the first `layers` layers hold.
pub fn Pairing.count(self, layers: Size) -> Int {
  claim result == @cartons_in(layers)

  (layers + 1) / 2 * @layer_size(0) + layers / 2 * @layer_size(1)
}

// How many layers this many cartons would complete.
pub fn Pairing.layers_filled_by(self, cartons: Int) -> Int {
  claim if cartons >= 0 { result >= 0 and @cartons_in(result) <= cartons }

  both = @count(2)
  2 * (cartons / both) + if cartons % both >= @layer_size(0) { 1 } else { 0 }
}

pub fn Pairing.all_places(self, level: Size) -> List<Size> {
  claim result.size == @layer(level).size and every at, place in result { place == at }

  List.filled_by(@layer_size(level), at => at)
}

// The places at a level that have enough under them. Every pattern can stand on the deck.
pub fn Pairing.supported_places(self, level: Size, pallet: Pallet) -> List<Size> {
  claim @are_places(level, result)
  claim every at in result { @supports(level, at, pallet) }
  claim every at in 0..@layer(level).size {
    if @supports(level, at, pallet) { result.has(at) }
  }

  claim if result.size >= @layer(level).size {
    every at in 0..@layer(level).size { @supports(level, at, pallet) }
  }

  @all_places(level).filter(at => level == 0 or @has_enough_under(@footings[level % 2][at], pallet))
}

fn Pairing.has_enough_under(self, footing: Footing, pallet: Pallet) -> Bool {
  pallet.is_enough_support(footing.support, @carton.base_area())
}

// Whether complete layers below `level` can carry cartons in these places on it.
pub fn Pairing.can_carry(self, level: Size, places: [Size]) -> Bool {
  proved require @are_places(level, places)
  claim result == is_within_rating(@stacked(level, places), @carton)

  limit = load.rated(@carton)
  own_weight = @carton.base_area()
  var forces = List.filled(@layer_size(level), 0)
  for done, at in places {
    invariant every place, force in forces {
      force == if places[..done].has(place) { own_weight } else { 0 }
    }

    forces[at] = own_weight
  }

  spec layers = @stacked(level, places)
  proof shape_of_stacked(self, level, places)
  for upper in reverse 1..level + 1 {
    // The forces are those of the lowest level that's been checked.
    invariant @are_forces(forces, upper - 1, level, places)
    invariant every checked in upper - 1..level + 1 {
      every base in layers[checked] { load.load_on(layers, checked, base) <= limit }
    }

    var loads = @loads_beneath(upper, forces)
    prove every at, carried in loads {
      carried == load.load_on(layers, upper - 1, layers[upper - 1][at])
    } by {
      pressed_is_the_load(self, level, places, upper, forces, layers[upper - 1][at])
    }

    if loads.any(carried => carried > limit) { return false }
    for edit carried in loads { carried += own_weight }
    forces = loads
  }

  true
}

// What each carton beneath a level carries, when those on it press down with these forces.
fn Pairing.loads_beneath(self, level: Size, forces: [Int]) -> List<Int> {
  proved require level >= 1, forces.size == @layer(level).size
  claim result.size == @layer(level - 1).size
  claim every at, carried in result {
    carried == @pressed(level, forces, @layer(level - 1)[at], forces.size)
  }

  spec below = @layer(level - 1)
  var loads = List.filled(@layer_size(level - 1), 0)
  for at, footing in @footings[level % 2] {
    invariant every under, carried in loads { carried == @pressed(level, forces, below[under], at) }

    prove footing.is_on(@base_at(level, at), below, below.size)
    spec before = loads
    for done, contact in footing.contacts {
      invariant every under, carried in loads {
        carried
          == before[under]
            + if footing.contacts[..done].any(met => met.below == under) {
              @passed(level, forces, below[under], at)
            } else {
              0
            }
      }

      loads[contact.below] += load.share(forces[at], contact.area, footing.support)
    }
  }

  loads
}

// How many complete layers have their support, up to `most`.
fn Pairing.supported_layers(self, most: Size, pallet: Pallet) -> Size {
  claim min(most, 1) <= result <= most and @supports_all(result, pallet)
  claim (result == most) == @supports_all(most, pallet)

  // Level 1 is the second pattern on the first, and level 2 is the first on the second. Every
  // higher level repeats one of those.
  for level in 1..min(most, 3) {
    if not @footings[level % 2].all(footing => @has_enough_under(footing, pallet)) { return level }
  }

  most
}

// Whether this many complete layers have their support and can carry each other. If they can't, nor
// can any taller stack.
pub fn Pairing.can_stand(self, layers: Size, pallet: Pallet) -> Bool {
  claim result
    == (@supports_all(layers, pallet)
      and (layers == 0 or is_within_rating(@stacked(layers - 1, @all_places(layers - 1)), @carton)))

  @supported_layers(layers, pallet) == layers
    and (layers == 0 or @can_carry(layers - 1, @all_places(layers - 1)))
}

// How many complete layers can stand, from one up to `most`.
pub fn Pairing.complete_layers(self, most: Size, pallet: Pallet) -> Size {
  require most >= 1
  claim 1 <= result <= most and @supports_all(result, pallet)
  claim is_within_rating(@stacked(result - 1, @all_places(result - 1)), @carton)

  // Most stacks are strong enough, so the search starts at the top.
  var low = 1, high = @supported_layers(most, pallet), layers = high
  spec supported = high
  while low < high {
    invariant 1 <= low <= high <= supported and (low == high or low < layers <= high)

    // `low` layers are always known to be strong enough.
    invariant is_within_rating(@stacked(low - 1, @all_places(low - 1)), @carton)

    if @can_carry(layers - 1, @all_places(layers - 1)) { low = layers } else { high = layers - 1 }
    layers = (low + high + 1) / 2
  }

  low
}

// Returns the cartons in these places that cross a seam: a tenth of the base or more rests on
// cartons other than the one that holds the most of it.
pub fn Pairing.count_crossing(self, level: Size, places: [Size]) -> Int {
  require level >= 1

  places.count(at => {
    footing = @footings[level % 2][at]
    largest = footing.contacts.map(contact => contact.area).max() else 0
    10 * (footing.support - largest) >= @carton.base_area()
  })
}

pub fn Pairing.least_support(self, level: Size, places: [Size]) -> Int? {
  require level >= 1

  places.map(at => @footings[level % 2][at].support).min()
}

// How many pieces two complete layers would fall into, counting a carton with no tie as one. This
// ranks stacks quickly. The towers of the one that's chosen are counted from its real cartons.
pub fn Pairing.count_pieces(self) -> Int {
  var parents = @all_places(0), pieces = parents.size
  for footing in @footings[1] {
    firm = footing.contacts.filter(contact => @carton.is_tied_by(contact.area))
    for at in 1..firm.size {
      one = root(edit parents, firm[0].below)
      other = root(edit parents, firm[at].below)
      if one != other {
        parents[other] = one
        pieces -= 1
      }
    }
  }

  pieces
}

fn root(edit parents: List<Size>, start: Size) -> Size {
  var at = start
  while parents[at] != at {
    parents[at] = parents[parents[at]]
    at = parents[at]
  }

  at
}
