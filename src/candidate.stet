// One way to stack a pallet from two patterns, and how good it is.
import ./geometry { Layer }
import ./goods { Carton, Pallet }
import ./pairing { Pairing }
import ./patterns { Pattern }

pub table Bond | title: Str {
  interlocked  | "interlocked"
  loose        | "not interlocked"
  single_layer | "single layer"
}

// What the customer's limits leave room for.
pub data Room { carton: Carton, pallet: Pallet, layers: Size, cartons: Int? }

pub fn Room.new(carton: Carton, pallet: Pallet) -> Room {
  Room {
    carton,
    pallet,
    layers: max(pallet.max_height - pallet.deck_height, 0) / carton.height,
    cartons: pallet.max_cargo.map(limit => limit / carton.weight),
  }
}

// The fields are in order of importance, and larger is better.
pub data Merit {
  count: Int,
  lowness: Int,
  snugness: Int,
  unity: Int,
  crossing_percent: Int,
  least_support: Int,
}

pub Merit is Ordered

// Complete layers up to `top_level`, and the places that are used on that one.
pub data Candidate {
  patterns: [Pattern; 2],
  pairing: Pairing,
  top_level: Size,
  top: List<Size>,
  merit: Merit,
}

fn Candidate.new(
  room: Room,
  take patterns: [Pattern; 2],
  take pairing: Pairing,
  top_level: Size,
  take top: List<Size>,
) -> Candidate {
  count = pairing.count(top_level) + top.size
  var crossing = 0, least_support = room.carton.base_area()

  // Levels 1 and 2 stand for all the complete layers that repeat them.
  for level in 1..min(top_level, 3) {
    places = pairing.all_places(level)
    crossing += (top_level - level + 1) / 2 * pairing.count_crossing(level, places)
    if pairing.least_support(level, places) is some(least) {
      least_support = min(least_support, least)
    }
  }

  if top_level > 0 {
    crossing += pairing.count_crossing(top_level, top)
    if pairing.least_support(top_level, top) is some(least) {
      least_support = min(least_support, least)
    }
  }

  var overhang = 0
  for pattern in patterns {
    for base in pattern.bases { overhang = max(overhang, base.overhang(room.pallet)) }
  }

  merit = Merit {
    count,
    lowness: -top_level,
    snugness: -overhang,
    unity: if top_level == 0 { 0 } else { -pairing.count_towers() },
    crossing_percent: if top_level == 0 {
      0
    } else {
      100 * crossing / (count - pairing.layer_size(0))
    },
    least_support,
  }

  Candidate { patterns, pairing, top_level, top, merit }
}

pub fn Candidate.bond(self) -> Bond {
  if @top_level == 0 {
    :single_layer
  } else if @merit.crossing_percent >= 50 {
    :interlocked
  } else {
    :loose
  }
}

pub fn stack_up(room: Room, take patterns: [Pattern; 2]) -> Candidate? {
  pairing = Pairing(room.carton, patterns[0].bases, patterns[1].bases)
  most = if room.cartons is some(limit) {
    min(room.layers, pairing.layers_filled_by(limit))
  } else {
    room.layers
  }

  if most == 0 { return none }

  top_level = pairing.complete_layers(most, room.pallet) - 1
  Candidate(room, patterns, pairing, top_level, pairing.all_places(top_level))
}

pub fn Candidate.layers(self) -> List<Layer> {
  var layers = List.filled_by(@top_level, level => @patterns[level % 2].bases)
  layers.push(@top.map(at => @patterns[@top_level % 2].bases[at]))
  layers
}

