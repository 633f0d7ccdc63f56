// Chooses the stack for one carton on one customer's pallet.
part shortcuts

import ./candidate { Bond, Candidate, Limit, Merit, Room, most_layers, stack_up }
import ./geometry { Layer }
import ./goods { Carton, Pallet }
import ./pairing { Pairing }
import ./patterns { Family, Pattern }
import ./stack { Stack, has_a_place, keeps_every_rule }
import ./towers

pub type Percent = Int where 0 <= it <= 100
pub type Count = Int where it >= 1

pub const default_interlock_cost = 20

pub data Wishes {
  interlock_cost: Percent = default_interlock_cost,  // of the fullest stack's cartons
  max_cartons: Count? = none,
}

pub data Plan {
  stack: Stack,
  families: [Family; 2],  // of the layers at even and at odd levels
  has_partial_top: Bool,
  bond: Bond,
  tower_count: Size,
  limit: Limit,
  crossing_percent: Int,  // of the cartons above the first layer
  fullest_count: Int,     // the most that any stack was found to hold, interlocked or not
}

// Why not even one carton can be placed.
pub table Misfit | reason: Str {
  too_tall       | "too tall"
  too_heavy      | "too heavy"
  too_large      | "too large for the pallet"
}

// The best so far of all the stacks, and of the interlocked ones.
type Leaders { fullest: Candidate? = none, interlocked: Candidate? = none }

spec fn Leaders.are_sound(self, room: Room) -> Bool {
  (if @fullest is some(entry) { entry.is_sound(room) } else { true })
    and (if @interlocked is some(entry) { entry.is_sound(room) } else { true })
}

fn Leaders.consider(edit self, entry: Candidate) {
  keep_better(edit @fullest, entry)
  if entry.bond() == :interlocked { keep_better(edit @interlocked, entry) }
}

// A tie goes to the earlier one, which has the simpler patterns.
fn keep_better(edit best: Candidate?, entry: Candidate) {
  if best is some(held) and held.merit >= entry.merit { return }
  best = entry
}

// With more cartons than this in a layer, it would take too long to top up every candidate. Unlike
// the tests in shortcuts.stet, this limit can change which stack is found.
const most_for_full_search = 60

// Every leader has been topped up, so that the limit which it names is what really stopped it.
fn search(room: Room, found: [Pattern]) -> Leaders {
  proved require every pattern in found { pattern.stands(room.carton, room.pallet) }
  proved require room.allows(1)
  claim result.are_sound(room)

  if found[0].bases.size <= most_for_full_search {
    return try_pairs(room, found, tops_up_each: true)
  }

  heats = try_pairs(room, found, tops_up_each: false)
  var leaders = Leaders {}, finalist = heats.interlocked
  leaders.consider(heats.fullest_stack().topped_up(room))
  while finalist is some(entry) {
    invariant if finalist is some(next) { next.is_sound(room) }

    leaders.consider(entry.topped_up(room))
    if leaders.interlocked is not none { break }

    // Too few of the cartons on top cross a seam, so the next best takes its place.
    finalist = try_pairs(room, found, tops_up_each: false, worse_than: entry.merit).interlocked
  }

  leaders
}

fn try_pairs(
  room: Room,
  found: [Pattern],
  tops_up_each: Bool,
  worse_than: Merit? = none,
) -> Leaders {
  proved require every pattern in found { pattern.stands(room.carton, room.pallet) }
  proved require room.allows(1)
  claim result.are_sound(room)

  images = found.map(pattern => pattern.images())
  var leaders = Leaders {}

  // A pattern is first tried with its own images, since packers then have only one to learn.
  var pairs = List.filled_by(found.size, at => (at, at))
  for i in 0..found.size {
    for j in 0..found.size {
      if i != j { pairs.push((i, j)) }
    }
  }

  // `has_room_for` and `may_lose_to` are shortcuts, so the leaders are the same without them.
  for (i, j) in pairs {
    if not leaders.has_room_for(room, found[i], found[j]) { continue }
    for second in images[j] {
      pairing = Pairing(room.carton, found[i].bases, second.bases)
      if not leaders.may_lose_to(room, pairing) { continue }

      entry = stack_up(room, [found[i], second], pairing)
      if worse_than is some(merit) and entry.merit >= merit { continue }
      leaders.consider(if tops_up_each { entry.topped_up(room) } else { entry })
    }
  }

  leaders
}

// The names of the patterns that are used, as in "rows / split blocks".
pub fn Plan.pattern_names(self) -> Text {
  [first, second] = @families
  if first == second or @stack.layers.size == 1 {
    first.title
  } else {
    "{first.title} / {second.title}"
  }
}

fn is_worth_it(interlocked: Int, fullest: Int, cost: Percent) -> Bool {
  100 * interlocked >= (100 - cost) * fullest
}

fn Leaders.fullest_stack(self) -> read Candidate {
  @fullest else panic("every pattern makes a stack")
}

// The fullest stack, unless it's loose and an interlocked one costs few enough cartons.
fn Leaders.choice(self, cost: Percent) -> read Candidate {
  fullest = @fullest_stack()
  if fullest.bond() == :loose
      and @interlocked is some(other)
      and is_worth_it(other.merit.count, fullest.merit.count, cost) {
    other
  } else {
    fullest
  }
}

// How many cartons the pallet takes when no number is asked for.
fn full_count(room: Room, found: [Pattern], cost: Percent) -> Int {
  proved require every pattern in found { pattern.stands(room.carton, room.pallet) }
  proved require room.allows(1)

  search(Room { ..room, max_cartons: none }, found).choice(cost).merit.count
}

// The check never refuses these layers, so no carton and customer can end the run here.
fn build(carton: Carton, pallet: Pallet, take layers: List<Layer>) -> Stack {
  proved require keeps_every_rule(layers, carton, pallet)

  Stack.checked(carton, pallet, layers) catch violation {
    panic("the planner broke a rule: {violation.name}")
  }
}

pub fn plan(carton: Carton, pallet: Pallet, wishes: Wishes = Wishes {}) -> Plan {
  // A carton is refused only if not even one can go on, and for the first reason that's true.
  claim if pallet.deck_height + carton.height > pallet.max_height {
    fails :too_tall
  } else if pallet.max_cargo is some(limit) and carton.weight > limit {
    fails :too_heavy
  } else if not has_a_place(carton, pallet) {
    fails :too_large
  } else {
    succeeds
  }

  // The rules are checked against the carton and the limits that were asked for.
  claim if succeeds {
    result.stack.carton == carton and result.stack.pallet == pallet
  }

  // A carton that isn't refused is stacked, and no layer is empty.
  claim if succeeds {
    result.stack.layers.size > 0 and every layer in result.stack.layers { layer.size > 0 }
  }

  // A pallet never gets more cartons than were asked for.
  claim if succeeds and wishes.max_cartons is some(max_cartons) {
    result.stack.layers.sum(layer => layer.size) <= max_cartons
  }

  // A limit on the count, the height or the weight is named only if it was reached.
  claim if succeeds {
    count = result.stack.layers.sum(layer => layer.size)
    is_at_max_cartons = wishes.max_cartons is some(max_cartons) and count == max_cartons
    is_at_height =
      pallet.deck_height + (result.stack.layers.size + 1) * carton.height > pallet.max_height
    is_at_weight = pallet.max_cargo is some(limit) and (count + 1) * carton.weight > limit
    match result.limit {
      :max_cartons => is_at_max_cartons
      :height => not is_at_max_cartons and is_at_height and not result.has_partial_top
      :weight => not is_at_max_cartons and is_at_weight
      :strength | :support =>
        not is_at_max_cartons and not is_at_weight and (result.has_partial_top or not is_at_height)
    }
  }

  // The top is partial just when it has fewer cartons than the last layer with its pattern.
  claim if succeeds and result.stack.layers.size >= 3 {
    layers = result.stack.layers
    result.has_partial_top == (layers[layers.size - 1].size < layers[layers.size - 3].size)
  }

  // A stack that's called just interlocked is never two towers or more, and a partly interlocked
  // one is.
  claim if succeeds {
    result.tower_count == towers.count(result.stack.layers, carton)
      and (if result.bond == :interlocked { result.tower_count < 2 })
      and (if result.bond == :partly_interlocked { result.tower_count >= 2 })
  }

  room = Room(carton, pallet, wishes.max_cartons)
  if room.layers == 0 { fail Misfit.too_tall }
  if room.by_weight == 0 { fail Misfit.too_heavy }
  found = patterns.find(carton, pallet)
  if found.is_empty() { fail Misfit.too_large }

  leaders = search(room, found)
  fullest = leaders.fullest_stack()
  usual = leaders.choice(wishes.interlock_cost)

  // A `max_cartons` that the pallet takes gives up no cartons for crossed seams. The last test is a
  // second search, so it's only made when it decides the matter.
  chosen = if wishes.max_cartons is some(max_cartons)
      and usual.merit.count < max_cartons
      and fullest.merit.count == max_cartons
      and max_cartons <= full_count(room, found, wishes.interlock_cost) {
    fullest
  } else {
    usual
  }

  built = build(carton, pallet, chosen.layers(room))
  tower_count = towers.count(built.layers, carton)
  bond = chosen.bond()
  Plan {
    stack: built,
    families: [chosen.patterns[0].family, chosen.patterns[1].family],
    has_partial_top: chosen.has_partial_top(),
    bond: if bond == :interlocked and tower_count >= 2 { :partly_interlocked } else { bond },
    tower_count,
    limit: chosen.limit(room),
    crossing_percent: chosen.merit.crossing_percent,
    fullest_count: fullest.merit.count,
  }
}
