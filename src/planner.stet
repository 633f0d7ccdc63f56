// Chooses the stack for one carton on one customer's pallet.
import ./geometry { Layer }
import ./goods { Carton, Pallet }
import ./pairing { Pairing }
import ./patterns { Family, Pattern }
import ./stack { Stack }

pub type Percent = Int where 0 <= it <= 100

pub const default_interlock_cost = 20

pub data Wishes {
  interlock_cost: Percent = default_interlock_cost,  // of the fullest stack's cartons
}

pub table Bond | title: Str {
  interlocked  | "interlocked"
  loose        | "not interlocked"
  single_layer | "single layer"
}

pub data Plan {
  stack: Stack,
  families: [Family; 2],  // of the layers at even and at odd levels
  bond: Bond,
  crossing_percent: Int,  // of the cartons above the first layer
  fullest_count: Int,     // the most that any stack was found to hold, interlocked or not
}

// Why not even one carton can be placed.
pub table Misfit | reason: Str {
  too_tall       | "too tall"
  too_heavy      | "too heavy"
  too_large      | "too large for the pallet"
}

// What the customer's limits leave room for.
data Room { carton: Carton, pallet: Pallet, layers: Size, cartons: Int? }

fn Room.new(carton: Carton, pallet: Pallet) -> Room {
  Room {
    carton,
    pallet,
    layers: max(pallet.max_height - pallet.deck_height, 0) / carton.height,
    cartons: pallet.max_cargo.map(limit => limit / carton.weight),
  }
}

// The fields are in order of importance, and larger is better.
data Merit {
  count: Int,
  lowness: Int,
  snugness: Int,
  unity: Int,
  crossing_percent: Int,
  least_support: Int,
}

Merit is Ordered

// Complete layers up to `top_level`, and the places that are used on that one.
data Candidate {
  patterns: [Pattern; 2],
  pairing: Pairing,
  top_level: Size,
  top: List<Size>,
  merit: Merit,
}

fn Candidate.new(
  room: Room,
  take patterns: [Pattern; 2],
  take pairing: Pairing,
  top_level: Size,
  take top: List<Size>,
) -> Candidate {
  count = pairing.count(top_level) + top.size
  var crossing = 0, least_support = room.carton.base_area()

  // Levels 1 and 2 stand for all the complete layers that repeat them.
  for level in 1..min(top_level, 3) {
    places = pairing.all_places(level)
    crossing += (top_level - level + 1) / 2 * pairing.count_crossing(level, places)
    if pairing.least_support(level, places) is some(least) {
      least_support = min(least_support, least)
    }
  }

  if top_level > 0 {
    crossing += pairing.count_crossing(top_level, top)
    if pairing.least_support(top_level, top) is some(least) {
      least_support = min(least_support, least)
    }
  }

  var overhang = 0
  for pattern in patterns {
    for base in pattern.bases { overhang = max(overhang, base.overhang(room.pallet)) }
  }

  merit = Merit {
    count,
    lowness: -top_level,
    snugness: -overhang,
    unity: if top_level == 0 { 0 } else { -pairing.count_towers() },
    crossing_percent: if top_level == 0 {
      0
    } else {
      100 * crossing / (count - pairing.layer_size(0))
    },
    least_support,
  }

  Candidate { patterns, pairing, top_level, top, merit }
}

fn Candidate.bond(self) -> Bond {
  if @top_level == 0 {
    :single_layer
  } else if @merit.crossing_percent >= 50 {
    :interlocked
  } else {
    :loose
  }
}

fn stack_up(room: Room, take patterns: [Pattern; 2]) -> Candidate? {
  pairing = Pairing(room.carton, patterns[0].bases, patterns[1].bases)
  most = if room.cartons is some(limit) {
    min(room.layers, pairing.layers_filled_by(limit))
  } else {
    room.layers
  }

  if most == 0 { return none }

  top_level = pairing.complete_layers(most, room.pallet) - 1
  Candidate(room, patterns, pairing, top_level, pairing.all_places(top_level))
}

// The best so far of all the stacks, and of the interlocked ones.
type Leaders { fullest: Candidate? = none, interlocked: Candidate? = none }

fn Leaders.consider(edit self, candidate: Candidate) {
  keep_better(edit @fullest, candidate)
  if candidate.bond() == :interlocked { keep_better(edit @interlocked, candidate) }
}

// A tie goes to the earlier one, which has the simpler patterns.
fn keep_better(edit best: Candidate?, candidate: Candidate) {
  if best is some(held) and held.merit >= candidate.merit { return }
  best = candidate
}

// Whether these two patterns could hold as many as the best interlocked stack so far.
fn Leaders.has_room_for(self, room: Room, first: Pattern, second: Pattern) -> Bool {
  best = @interlocked else return true
  (room.layers + 1) / 2 * first.bases.size + room.layers / 2 * second.bases.size >= best.merit.count
}

fn search(room: Room, found: [Pattern]) -> Leaders {
  images = found.map(pattern => pattern.images())
  var leaders = Leaders {}

  // A pattern is first tried with its own images, since packers then have only one to learn.
  var pairs = List.filled_by(found.size, at => (at, at))
  for i in 0..found.size {
    for j in 0..found.size {
      if i != j { pairs.push((i, j)) }
    }
  }

  for (i, j) in pairs {
    if not leaders.has_room_for(room, found[i], found[j]) { continue }
    for second in images[j] {
      if stack_up(room, [found[i], second]) is some(candidate) { leaders.consider(candidate) }
    }
  }

  leaders
}

fn is_worth_it(interlocked: Int, fullest: Int, cost: Percent) -> Bool {
  100 * interlocked >= (100 - cost) * fullest
}

fn Candidate.layers(self) -> List<Layer> {
  var layers = List.filled_by(@top_level, level => @patterns[level % 2].bases)
  layers.push(@top.map(at => @patterns[@top_level % 2].bases[at]))
  layers
}

pub fn plan(carton: Carton, pallet: Pallet, wishes: Wishes = Wishes {}) -> Plan {
  // The rules are checked against the carton and the limits that were asked for.
  claim if succeeds {
    result.stack.carton == carton and result.stack.pallet == pallet
  }

  room = Room(carton, pallet)
  if room.layers == 0 { fail Misfit.too_tall }
  if room.cartons == 0 { fail Misfit.too_heavy }
  found = patterns.find(carton, pallet)
  if found.is_empty() { fail Misfit.too_large }

  leaders = search(room, found)
  fullest = leaders.fullest else fail Misfit.too_heavy
  chosen = if fullest.bond() == :loose
      and leaders.interlocked is some(other)
      and is_worth_it(other.merit.count, fullest.merit.count, wishes.interlock_cost) {
    other
  } else {
    fullest
  }

  stack = Stack.checked(carton, pallet, chosen.layers()) catch violation {
    panic("the planner broke a rule: {violation.name}")
  }

  Plan {
    stack,
    families: [chosen.patterns[0].family, chosen.patterns[1].family],
    bond: chosen.bond(),
    crossing_percent: chosen.merit.crossing_percent,
    fullest_count: fullest.merit.count,
  }
}
