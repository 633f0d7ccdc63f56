// One way to stack a pallet from two patterns, and how good it is.
part proofs/candidate

import ./geometry { Layer, Rect, bounds }
import ./goods { Carton, Pallet }
import ./load
import ./pairing { Pairing, every_place_is_taken, more_layers_hold_more, shape_of_stacked }
import ./patterns { Pattern }
import ./placements { far_corner_first }
import ./stack { is_layer_of, is_stable, is_within_rating, rests_on_deck }

pub table Bond       | title: Str {
  interlocked        | "interlocked"
  partly_interlocked | "partly interlocked"
  loose              | "not interlocked"
  single_layer       | "single layer"
}

// What stops one more carton from going on.
pub table Limit | title: Str {
  height        | "height"
  weight        | "weight"
  strength      | "carton strength"
  support       | "support"
  max_cartons   | "requested count"
}

// What the customer's limits leave room for.
pub data Room { carton: Carton, pallet: Pallet, layers: Size, by_weight: Int?, max_cartons: Int? }

pub fn Room.new(carton: Carton, pallet: Pallet, max_cartons: Int?) -> Room {
  Room {
    carton,
    pallet,
    layers: max(pallet.max_height - pallet.deck_height, 0) / carton.height,
    by_weight: pallet.max_cargo.map(limit => limit / carton.weight),
    max_cartons,
  }
}

pub spec fn Room.allows(self, cartons: Int) -> Bool {
  (if @by_weight is some(most) { cartons <= most } else { true })
    and (if @max_cartons is some(most) { cartons <= most } else { true })
}

pub fn Room.cartons(self) -> Int? {
  if @by_weight is some(a) and @max_cartons is some(b) {
    min(a, b)
  } else {
    @by_weight else @max_cartons
  }
}

// The fields are in order of importance, and larger is better.
pub data Merit {
  count: Int,
  lowness: Int,   // fewer layers
  snugness: Int,  // less overhang
  breadth: Int,   // more cartons in the first layer
  unity: Int,     // fewer separate pieces
  crossing_percent: Int,
  least_support: Int,
  balance: Int,      // a partial layer's weight is nearer the middle
  compactness: Int,  // a partial layer is less spread out
}

pub Merit is Ordered

// Complete layers up to `top_level`, and the places that are used on that one.
pub data Candidate {
  patterns: [Pattern; 2],
  pairing: Pairing,
  top_level: Size,
  top: List<Size>,
  merit: Merit,
}

// It keeps every rule, and fits the room.
pub spec fn Candidate.is_sound(self, room: Room) -> Bool {
  @pairing.carton == room.carton
    and @pairing.turns[0] == @patterns[0].bases
    and @pairing.turns[1] == @patterns[1].bases
    and @patterns[0].stands(room.carton, room.pallet)
    and @patterns[1].fits(room.carton, room.pallet)
    and @top.size > 0
    and @pairing.are_places(@top_level, @top)
    and @pairing.supports_all(@top_level, room.pallet)
    and (every at in @top { @pairing.supports(@top_level, at, room.pallet) })
    and is_within_rating(@pairing.stacked(@top_level, @top), room.carton)
    and @top_level < room.layers
    and @merit.count == @pairing.cartons_in(@top_level) + @top.size
    and room.allows(@merit.count)
}

fn Candidate.new(
  room: Room,
  take patterns: [Pattern; 2],
  take pairing: Pairing,
  top_level: Size,
  take top: List<Size>,
) -> Candidate {
  claim result.patterns == old patterns and identical(result.pairing, old pairing)
  claim result.top_level == top_level and result.top == old top
  claim result.merit.count == result.pairing.cartons_in(top_level) + result.top.size

  count = pairing.count(top_level) + top.size
  var crossing = 0, least_support = room.carton.base_area()

  // Levels 1 and 2 stand for all the complete layers that repeat them.
  for level in 1..min(top_level, 3) {
    places = pairing.all_places(level)
    crossing += (top_level - level + 1) / 2 * pairing.count_crossing(level, places)
    if pairing.least_support(level, places) is some(least) {
      least_support = min(least_support, least)
    }
  }

  if top_level > 0 {
    crossing += pairing.count_crossing(top_level, top)
    if pairing.least_support(top_level, top) is some(least) {
      least_support = min(least_support, least)
    }
  }

  var overhang = 0
  for pattern in patterns {
    for base in pattern.bases { overhang = max(overhang, base.overhang(room.pallet)) }
  }

  is_partial = top.size < pairing.layer_size(top_level)
  top_bases = top.map(at => patterns[top_level % 2].bases[at])
  merit = Merit {
    count,
    lowness: -top_level,
    snugness: -overhang,
    breadth: pairing.layer_size(0),
    unity: if top_level == 0 { 0 } else { -pairing.count_pieces() },
    crossing_percent: if top_level == 0 {
      0
    } else {
      100 * crossing / (count - pairing.layer_size(0))
    },
    least_support,
    balance: if is_partial and top_level > 0 { -imbalance(top_bases, room.pallet) } else { 0 },
    compactness: if is_partial { -bounds(top_bases).area() } else { 0 },
  }

  Candidate { patterns, pairing, top_level, top, merit }
}

// How far a base's center is from the pallet's, in half millimeters.
fn from_middle(base: Rect, pallet: Pallet) -> (Int, Int) {
  (base.x + base.right() - pallet.length, base.y + base.back() - pallet.width)
}

fn imbalance(layer: [Rect], pallet: Pallet) -> Int {
  layer.sum(base => from_middle(base, pallet).0).abs()
    + layer.sum(base => from_middle(base, pallet).1).abs()
}

// Towers play no part in this, since a partly interlocked stack is chosen like any interlocked one.
pub fn Candidate.bond(self) -> Bond {
  if @top_level == 0 {
    :single_layer
  } else if @merit.crossing_percent >= 50 {
    :interlocked
  } else {
    :loose
  }
}

// How many complete layers the limits allow.
pub fn most_layers(room: Room, pairing: Pairing) -> Size {
  if room.cartons() is some(limit) {
    min(room.layers, pairing.layers_filled_by(limit))
  } else {
    room.layers
  }
}

// Stacks complete layers, and then a partial one if it can all go in the middle. The room has to
// allow at least one carton.
pub fn stack_up(room: Room, take patterns: [Pattern; 2], take pairing: Pairing) -> Candidate {
  proved require pairing.carton == room.carton
  proved require pairing.turns[0] == patterns[0].bases, pairing.turns[1] == patterns[1].bases
  proved require patterns[0].stands(room.carton, room.pallet)
  proved require patterns[1].fits(room.carton, room.pallet), room.allows(1)
  claim result.is_sound(room)

  most = most_layers(room, pairing)
  complete = if most == 0 { 0 } else { pairing.complete_layers(most, room.pallet) }

  prove room.allows(pairing.cartons_in(complete)) by {
    if room.cartons() is some(limit) {
      // The layers that the limit fills are within it, so any fewer are too.
      more_layers_hold_more(pairing, most, pairing.layers_filled_by(limit))
    }
  }

  wanted = cartons_wanted(room, pairing, complete)
  if wanted > 0 {
    top = copy places_from_middle(room, patterns, pairing, complete).first_items(wanted)
    if top.size > 0 and pairing.can_carry(complete, top) {
      return Candidate(room, patterns, pairing, complete, top)
    }
  }

  Candidate(room, patterns, pairing, complete - 1, pairing.all_places(complete - 1))
}

// How many cartons the limits allow on top of `level` complete layers.
fn cartons_wanted(room: Room, pairing: Pairing, level: Size) -> Size {
  if level == room.layers { return 0 }
  size = pairing.layer_size(level)
  if room.cartons() is some(limit) { min(limit - pairing.count(level), size) } else { size }
}

// The supported places at a level, nearest the middle first. Opposite places come one after the
// other, which keeps the load balanced.
fn places_from_middle(
  room: Room,
  patterns: [Pattern; 2],
  pairing: Pairing,
  level: Size,
) -> List<Size> {
  claim pairing.are_places(level, result)
  claim every at in result { pairing.supports(level, at, room.pallet) }

  pairing.supported_places(level, room.pallet).sorted_by(at => {
    (x, y) = from_middle(patterns[level % 2].bases[at], room.pallet)
    (x * x + y * y, x.abs(), x * y)
  })
}

pub fn Candidate.has_partial_top(self) -> Bool { @top.size < @pairing.layer_size(@top_level) }

// Adds a partial layer one carton at a time, passing over the places where one would crush a carton
// below.
pub fn Candidate.topped_up(self, room: Room) -> Candidate {
  proved require @is_sound(room)
  claim result.is_sound(room)

  if @has_partial_top() { return self }

  level = @top_level + 1
  proof every_place_is_taken(@pairing, @top_level, @top)

  // The layer that's now complete adds just its own cartons to the count.
  proof more_layers_hold_more(@pairing, @top_level, level)
  prove @pairing.supports_all(level, room.pallet)
  wanted = cartons_wanted(room, @pairing, level)
  var top = List<Size>()
  places = places_from_middle(room, @patterns, @pairing, level)
  for tried, at in places {
    invariant @pairing.are_places(level, top) and top.size <= wanted
    invariant top.size == 0 or is_within_rating(@pairing.stacked(level, top), room.carton)
    invariant every place in top {
      any earlier in 0..tried { places[earlier] == place }
    }

    if top.size == wanted { break }
    top.push(at)
    if not @pairing.can_carry(level, top) { _ = top.pop() }
  }

  if top.is_empty() { self } else { Candidate(room, @patterns, @pairing, level, top) }
}

pub fn Candidate.limit(self, room: Room) -> Limit {
  (level, placed) = if @has_partial_top() { (@top_level, @top.size) } else { (@top_level + 1, 0) }
  if room.max_cartons == @merit.count { return :max_cartons }
  if level == room.layers { return :height }
  if room.by_weight == @merit.count { return :weight }
  if @pairing.supported_places(level, room.pallet).size > placed { :strength } else { :support }
}

// Each layer's cartons are in the order of placing.
pub fn Candidate.layers(self, room: Room) -> List<Layer> {
  proved require @is_sound(room)
  claim is_stable(result, room.carton, room.pallet)
  claim result.size == @top_level + 1 and every layer in result { layer.size > 0 }
  claim result.sum(layer => layer.size) == @merit.count
  claim result[@top_level].size == @top.size
  claim every level in 0..@top_level { result[level].size == @pairing.layer(level).size }

  complete = @patterns.map(pattern => far_corner_first(pattern.bases))
  var layers = List.filled_by(@top_level, level => complete[level % 2])
  top_bases = @top.map(at => @patterns[@top_level % 2].bases[at])
  layers.push(far_corner_first(top_bases))
  prove top_bases == @top.map(at => @pairing.base_at(@top_level, at))
  proof shape_of_stacked(@pairing, @top_level, @top)
  proof is_stable_in_any_order(self, room, layers)
  if @top_level == 0 { [centered(layers[0], room)] } else { layers }
}

// A few cartons alone on the deck needn't keep their places in a pattern. If they overhang, they
// stay where their support was checked.
fn centered(layer: [Rect], room: Room) -> Layer {
  proved require is_layer_of(layer, room.carton, room.pallet)
  proved require every base in layer { rests_on_deck(base, room.pallet) }
  claim result.size == layer.size and is_layer_of(result, room.carton, room.pallet)
  claim every base in result { rests_on_deck(base, room.pallet) }

  pallet = room.pallet
  edges = bounds(layer)
  spare_x = pallet.length - (edges.right - edges.left)
  spare_y = pallet.width - (edges.back - edges.front)
  if spare_x < 0 or spare_y < 0 { return copy layer }

  layer.map(base => Rect {
    ..base,
    x: base.x - edges.left + spare_x / 2,
    y: base.y - edges.front + spare_y / 2,
  })
}
