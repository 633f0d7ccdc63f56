// Why a Pairing's sums over its contacts are the rules' sums over whole layers.
part of pairing

// It lists, in order, each of the first `count` cartons below that the base touches.
spec fn Footing.is_on(self, base: Rect, below: [Rect], count: Int) -> Bool {
  0 <= count <= below.size
    and @support == area_on(base, below[..count])
    and (every contact in @contacts {
      contact.below < count and contact.area == shared_area(base, below[contact.below])
    })
    and (every at in 0..count {
      shared_area(base, below[at]) == 0 or any contact in @contacts { contact.below == at }
    })
    and every j in 0..@contacts.size {
      every i in 0..j { @contacts[i].below < @contacts[j].below }
    }
}

spec fn are_footings(footings: [Footing], layer: [Rect], below: [Rect]) -> Bool {
  footings.size == layer.size
    and every at in 0..layer.size { footings[at].is_on(layer[at], below, below.size) }
}

// What the carton in one place passes down to a base.
spec fn Pairing.passed(self, level: Int, forces: [Int], base: Rect, at: Int) -> Int {
  top = @base_at(level, at)
  load.share_of(forces.get(at) else 0, shared_area(top, base), area_on(top, @layer(level - 1)))
}

// What those in the first `count` places do.
spec fn Pairing.pressed(self, level: Int, forces: [Int], base: Rect, count: Int) -> Int {
  range_list(0, count).sum(at => @passed(level, forces, base, at))
}

// Each is a carton's own weight and its load, or 0 for an empty place on the top level.
spec fn Pairing.are_forces(self, forces: [Int], level: Int, top_level: Int, top: [Size]) -> Bool {
  forces.size == @layer(level).size and every at, force in forces {
    force
      == if level == top_level and not (any place in top { place == at }) {
        0
      } else {
        @carton.length * @carton.width
          + load.load_on(@stacked(top_level, top), level, @base_at(level, at))
      }
  }
}

pub proof fn shape_of_stacked(pairing: Pairing, level: Size, places: [Size]) {
  claim pairing.stacked(level, places).size == level + 1
  claim every lower in 0..level {
    pairing.stacked(level, places)[lower] == pairing.layer(lower)
  }

  claim pairing.stacked(level, places)[level] == places.map(at => pairing.base_at(level, at))
}

pub proof fn more_layers_hold_more(pairing: Pairing, fewer: Int, more: Int) {
  require 0 <= fewer <= more
  claim 0 <= pairing.cartons_in(fewer) <= pairing.cartons_in(more)
  claim pairing.cartons_in(fewer + 1) == pairing.cartons_in(fewer) + pairing.layer(fewer).size
}

pub proof fn every_place_is_taken(pairing: Pairing, level: Size, places: [Size]) {
  require pairing.are_places(level, places)
  claim places.size <= pairing.layer(level).size
  claim if places.size == pairing.layer(level).size {
    every at in 0..places.size {
      any place in places { place == at }
    }
  }

  size = pairing.layer(level).size
  sum_over_places(places, size, at => if any place in places { place == at } { 1 } else { 0 })
}

proof fn pressed_is_the_load(
  pairing: Pairing,
  top_level: Size,
  top: [Size],
  level: Int,
  forces: [Int],
  base: Rect,
) {
  require 1 <= level <= top_level, pairing.are_places(top_level, top)
  require pairing.are_forces(forces, level, top_level, top)
  claim pairing.pressed(level, forces, base, forces.size)
    == load.load_on(pairing.stacked(top_level, top), level - 1, base)

  layers = pairing.stacked(top_level, top)
  shape_of_stacked(pairing, top_level, top)
  prove every at in 0..forces.size {
    pairing.base_at(level, at).size_x * pairing.base_at(level, at).size_y
      == pairing.carton.length * pairing.carton.width
  }

  if level == top_level {
    sum_over_places(top, forces.size, at => pairing.passed(level, forces, base, at))
    sum_by_place(
      top,
      layers[level],
      at => pairing.passed(level, forces, base, at),
      one => load.share_from(layers, level, one, base),
    )
  } else {
    sum_by_place(
      range_list(0, forces.size),
      layers[level],
      at => pairing.passed(level, forces, base, at),
      one => load.share_from(layers, level, one, base),
    )
  }
}

proof fn sum_by_place<T: Exact>(places: [T], bases: [Rect], f: fn(T) -> Int, g: fn(Rect) -> Int) {
  require places.size == bases.size, every i in 0..places.size { f(places[i]) == g(bases[i]) }
  claim places.sum(f) == bases.sum(g)

  if places.size > 0 {
    sum_by_place(places[..places.size - 1], bases[..bases.size - 1], f, g)
  }
}

// The places that add nothing can be left out of a sum, and the others taken in any order.
proof fn sum_over_places(places: [Size], count: Int, f: fn(Int) -> Int) {
  require places.all_distinct(at => at), every at in places { at < count }
  require every at in 0..count {
    f(at) == 0 or any place in places { place == at }
  }

  claim range_list(0, count).sum(f) == places.sum(at => f(at))
  decreases count

  if count > 0 {
    if places.find_where(at => at == count - 1) is some(last) {
      sum_over_places(places.without(last), count - 1, f)
    } else {
      sum_over_places(places, count - 1, f)
    }
  }
}
