import ./geometry { Rect, bounds }
import ./samples { box, euro }

const industrial = Pallet { ..euro, width: 1000 }

fn sizes(chosen: Plan) -> List<Int> { chosen.stack.layers.map(layer => layer.size) }

test "a split pattern alternates with its mirror image" {
  chosen = plan(box, industrial)
  expect sizes(chosen) == [10, 10, 10, 10] and chosen.families == [:split, :split]
  expect chosen.bond == :interlocked
  layers = chosen.stack.layers
  expect layers[0] != layers[1] and layers[0] == layers[2] and layers[1] == layers[3]
}

test "a pinwheel alternates with one that turns the other way" {
  chosen = plan(
    Carton { ..box, length: 600, width: 400 },
    Pallet { ..industrial, length: 1000, min_support: 100 },
  )
  expect sizes(chosen) == [4, 4, 4, 4] and chosen.families == [:pinwheel, :pinwheel]
  expect chosen.crossing_percent == 100
}

test "interlocking may cost cartons, but no more than is allowed" {
  // Eight to a layer fit only in rows, which can't cross themselves. 30 is 93.75% of 32.
  pallet = Pallet { ..euro, min_support: 80 }
  tied = plan(box, pallet, Wishes { interlock_cost: 7 })
  expect tied.bond == :interlocked and sizes(tied) == [8, 7, 8, 7] and tied.fullest_count == 32
  columns = plan(box, pallet, Wishes { interlock_cost: 6 })
  expect columns.bond == :loose and sizes(columns) == [8, 8, 8, 8]
}

test "square cartons stand in columns" {
  chosen = plan(Carton { ..box, width: 400 }, euro)
  expect sizes(chosen) == [6, 6, 6, 6] and chosen.bond == :loose
}

test "weak cartons make a lower stack" {
  expect sizes(plan(Carton { ..box, max_load: 20_000 }, industrial)) == [10, 10, 10]
  chosen = plan(Carton { ..box, max_load: 0 }, industrial)
  expect sizes(chosen) == [10] and chosen.bond == :single_layer
}

test "says why a carton can't go on a pallet at all" {
  expect plan(Carton { ..box, height: 1001 }, euro) fails :too_tall
  expect plan(Carton { ..box, length: 1201 }, euro) fails :too_large
  expect plan(box, Pallet { ..euro, max_cargo: 9999 }) fails :too_heavy
}

test "a carton that only just fits isn't refused" {
  expect plan(Carton { ..box, height: 1000 }, euro).stack.layers.size == 1
  expect plan(box, Pallet { ..euro, max_cargo: 10_000 }).stack.count() == 1

  // The deck is 75% of 1600 mm, and the carton has to be turned on the second pallet.
  pallet = each(
    Pallet { ..euro, overhang: 200 },
    Pallet { ..euro, overhang: 200, length: 800, width: 1200 },
  )
  long = Carton { ..box, length: 1600, width: 800 }
  expect sizes(plan(long, pallet)) == [1, 1, 1, 1]
  expect plan(long, Pallet { ..pallet, overhang: 199 }) fails :too_large
  expect plan(long, Pallet { ..pallet, min_support: 76 }) fails :too_large
  expect plan(Carton { ..long, width: 801 }, pallet) fails :too_large
}

test "a weight limit leaves a partial layer, in the middle" {
  chosen = plan(Carton { ..box, width: 400 }, Pallet { ..euro, max_cargo: 149_999 })
  expect sizes(chosen) == [6, 6, 2] and chosen.limit == :weight
  expect chosen.stack.layers[2].all(base => base.x == 400)
}

test "a partial layer is balanced where places are equally near the middle" {
  chosen = plan(
    Carton { ..box, length: 400, width: 400 },
    Pallet { ..euro, length: 800 },
    Wishes { max_cartons: 6 },
  )
  expect sizes(chosen) == [4, 2] and chosen.limit == :max_cartons
  expect bounds(chosen.stack.layers[1]).area() == 800 * 800
}

test "a short pallet still gets a full first layer, and a balanced top" {
  carton = Carton { ..box, length: 600, width: 400 }
  pallet = Pallet { ..industrial, length: 1000 }
  expect sizes(plan(carton, pallet, Wishes { max_cartons: 5 })) == [4, 1]
  top = plan(carton, pallet, Wishes { max_cartons: 6 }).stack.layers[1]
  expect top.sum(base => base.x + base.right()) == 2000
    and top.sum(base => base.y + base.back()) == 2000
}

test "a lone carton goes in the middle of the deck" {
  chosen = plan(Carton { ..box, width: 400 }, euro, Wishes { max_cartons: 1 })
  expect chosen.stack.layers == [[Rect { x: 400, y: 200, size_x: 400, size_y: 400 }]]
}

test "cartons too weak for another layer may still take part of one" {
  // Each carton of the second layer has to spread its weight over several.
  chosen = plan(Carton { ..box, max_load: 6000 }, industrial)
  expect sizes(chosen) == [10, 2]
  expect chosen.limit == :strength
}

test "so may small ones, whose search tops up only the best stacks" {
  small = Carton { length: 130, width: 90, height: 100, weight: 1000, max_load: 2500 }
  chosen = plan(small, industrial)
  expect chosen.stack.layers.size == 4 and chosen.limit == :strength
}

expect plan(box, industrial, Wishes { max_cartons: Int.max_value() }).limit == :height

test "holds exactly the number that's asked for, if there's room" {
  count = each(1..=40)
  expect plan(box, industrial, Wishes { max_cartons: count }).stack.count() == count
}

type Side = Int where 4 <= it <= 22
type DeckSide = Int where 10 <= it <= 36
type Small = Int where 0 <= it <= 6
type Grams = Int where 1 <= it <= 400

data Job {
  length: Side,
  width: Side,
  deck_length: DeckSide,
  deck_width: DeckSide,
  layers: Small,
  overhang: Small,
  min_support: goods.SupportPercent,
  max_load: Grams,
  max_cargo: Grams?,
  interlock_cost: Percent,
}

fn Job.carton(self) -> Carton {
  Carton { length: @length, width: @width, height: 5, weight: 10, max_load: @max_load / 8 }
}

fn Job.pallet(self) -> Pallet {
  Pallet {
    length: @deck_length,
    width: @deck_width,
    deck_height: 3,
    max_height: 4 + 5 * @layers,
    overhang: @overhang,
    min_support: @min_support,
    max_cargo: if @max_cargo is some(limit) { limit } else { none },
  }
}

// The most that plain columns hold with no overhang, worked out without the planner.
fn Job.columns_hold(self) -> Int {
  layer = max(
    (@deck_length / @length) * (@deck_width / @width),
    (@deck_length / @width) * (@deck_width / @length),
  )
  count = layer * min(@layers, 1 + (@max_load / 8) / 10)
  if @max_cargo is some(limit) { min(count, limit / 10) } else { count }
}

// `plan` panics if its stack breaks a rule, so this tests those too.
test "any job is planned, and does as well as plain columns but for the cost of interlocking" (
  job: Job,
) {
  chosen = plan(job.carton(), job.pallet(), Wishes { interlock_cost: job.interlock_cost }) catch _ {
    expect job.columns_hold() == 0
    return
  }

  expect chosen.fullest_count >= job.columns_hold()
  expect 100 * chosen.stack.count() >= (100 - job.interlock_cost) * chosen.fullest_count
  expect (chosen.bond is :interlocked | :partly_interlocked)
    or chosen.stack.count() == chosen.fullest_count
  expect chosen.stack.layers.all(layer => layer.size > 0)
}

// Tries one more carton in each place of the top layer's pattern, or of the next if it's complete.
// Returns why `Stack.checked` refuses each.
fn refusals_of_one_more(chosen: Candidate, room: Room) -> List<stack.Violation> {
  bases = chosen.patterns.map(pattern => pattern.bases)
  level = chosen.top_level + if chosen.has_partial_top() { 0 } else { 1 }
  placed = if chosen.has_partial_top() { chosen.top.map(at => bases[level % 2][at]) } else { [] }
  beneath = List.filled_by(level, lower => bases[lower % 2])
  bases[level % 2].filter(base => not placed.has(base)).map(base => {
    _ = Stack.checked(room.carton, room.pallet, beneath + [placed + [base]]) catch e { return e }
    panic("there's room for another carton")
  })
}

fn expect_limit_is_reached(carton: Carton, pallet: Pallet, interlock_cost: Percent) {
  answer = plan(carton, pallet, Wishes { interlock_cost }) catch _ { return }
  room = Room(carton, pallet, none)
  chosen = search(room, patterns.find(carton, pallet)).choice(interlock_cost)
  expect chosen.layers(room) == answer.stack.layers

  refusals = refusals_of_one_more(chosen, room)
  expect match answer.limit {
    :height => refusals.all(refusal => refusal == :too_tall)
    :weight => refusals.all(refusal => refusal == :too_heavy)
    :support => refusals.all(refusal => refusal == :unsupported)
    :strength => refusals.has(:crushed)
    :max_cartons => false
  }
}

test "the limit that's named is what refuses one more carton" (job: Job) {
  expect_limit_is_reached(job.carton(), job.pallet(), job.interlock_cost)
}

test "small cartons aren't said to be too weak for a top layer that would only uncross the seams" {
  // The best interlocked stack of complete layers is 3 x 80, of which just half cross a seam.
  small = Carton { length: 162, width: 82, height: 160, weight: 1000, max_load: 3057 }
  pallet = Pallet { ..euro, length: 1280, width: 852, overhang: 30, min_support: 80 }
  expect_limit_is_reached(small, pallet, 60)

  chosen = plan(small, pallet, Wishes { interlock_cost: 60 })
  expect chosen.bond == :partly_interlocked and chosen.limit == :strength
  takes = chosen.stack.count()
  for max_cartons in [240, 241, takes - 1, takes] {
    expect_max_cartons_is_met(small, pallet, 60, takes, max_cartons)
  }
}

// A pallet never gets more than `max_cartons`, and gets exactly that if it `takes` as many.
fn expect_max_cartons_is_met(
  carton: Carton,
  pallet: Pallet,
  interlock_cost: Percent,
  takes: Int,
  max_cartons: Count,
) {
  chosen = plan(carton, pallet, Wishes { interlock_cost, max_cartons })
  expect chosen.stack.count() <= max_cartons
  if max_cartons <= takes {
    expect chosen.stack.count() == max_cartons and chosen.limit == :max_cartons
  }
}

test "max_cartons is met on any pallet" (job: Job, percent: Percent) {
  (carton, pallet) = (job.carton(), job.pallet())
  full = plan(carton, pallet, Wishes { interlock_cost: job.interlock_cost }) catch _ { return }
  takes = full.stack.count()
  for max_cartons in [max(takes * percent / 100, 1), takes, takes + 1] {
    expect_max_cartons_is_met(carton, pallet, job.interlock_cost, takes, max_cartons)
  }
}

test "any max_cartons is met, whatever limits the pallet and whatever interlocking may cost" {
  (length, width) = each((590, 390), (400, 300), (500, 260), (380, 380))
  carton = Carton { ..box, length, width, max_load: each(6000, 25_000, 100_000) }
  pallet = each(
    Pallet { ..euro, min_support: 80 },
    Pallet { ..euro, min_support: 100 },
    Pallet { ..industrial, overhang: 30, max_cargo: 175_000 },
  )
  interlock_cost = each(0, 20, 100)
  full = plan(carton, pallet, Wishes { interlock_cost })
  for max_cartons in 1..=full.fullest_count + 1 {
    expect_max_cartons_is_met(carton, pallet, interlock_cost, full.stack.count(), max_cartons)
  }
}

test "max_cartons is met for small cartons, though only their best stacks are topped up" {
  small = Carton { length: 130, width: 90, height: 100, weight: 1000, max_load: 2500 }
  takes = plan(small, industrial).stack.count()
  for max_cartons in [1, takes / 2, takes - 2, takes - 1, takes, takes + 1] {
    expect_max_cartons_is_met(small, industrial, default_interlock_cost, takes, max_cartons)
  }
}

test "max_cartons is met for small cartons where only some could interlock" {
  small = Carton { ..box, length: 145, width: 90, weight: 1000 }
  pallet = Pallet { ..euro, min_support: 100 }
  takes = plan(small, pallet).stack.count()
  expect takes == 288
  expect_max_cartons_is_met(small, pallet, default_interlock_cost, takes, 180)
  expect plan(small, pallet, Wishes { max_cartons: 180 }).bond == :loose
}

test "max_cartons is met when the cartons overhang" {
  carton = Carton { length: 15, width: 4, height: 5, weight: 10, max_load: 20 }
  pallet = Pallet {
    ..euro,
    length: 10,
    width: 11,
    deck_height: 3,
    max_height: 19,
    overhang: 2,
    min_support: 51,
  }

  takes = plan(carton, pallet, Wishes { interlock_cost: 13 }).stack.count()
  for max_cartons in 1..=takes {
    expect_max_cartons_is_met(carton, pallet, 13, takes, max_cartons)
  }
}

test "small cartons reach their limit and meet max_cartons, on any pallet" {
  (length, width) = each((150, 100), (162, 82))
  small = Carton { length, width, height: 200, weight: 1000, max_load: each(600, 2400, 3057) }
  pallet = Pallet { ..industrial, overhang: 10, min_support: each(60, 95) }
  expect patterns.find(small, pallet)[0].bases.size > most_for_full_search
  expect_limit_is_reached(small, pallet, 100)
  takes = plan(small, pallet, Wishes { interlock_cost: 100 }).stack.count()
  for max_cartons in [takes - 1, takes] {
    expect_max_cartons_is_met(small, pallet, 100, takes, max_cartons)
  }
}

// The proofs leave out overflow, and the jobs above are too small to meet it.
test "a job is planned at the largest sizes, weights and ratings too" (
  job: Job,
  weight: goods.Weight,
  max_load: goods.Rating,
  overhang: goods.Distance,
) {
  scale =
    goods.max_millimeters / max(max(job.length, job.width), max(job.deck_length, job.deck_width))
  carton = Carton {
    ..job.carton(),
    length: scale * job.length,
    width: scale * job.width,
    weight,
    max_load,
  }

  pallet = Pallet {
    ..job.pallet(),
    length: scale * job.deck_length,
    width: scale * job.deck_width,
    max_height: 28,
    overhang,
    max_cargo: none,
  }

  chosen = plan(carton, pallet) catch :too_large { return }
  expect chosen.stack.load_in_grams(0, 0) <= max_load
}

// No shortcut may misjudge a pairing, even against a leader that it would only just match.
fn expect_fair_shortcuts(room: Room, entry: Candidate) {
  tied = Leaders { fullest: entry, interlocked: entry }
  expect tied.has_room_for(room, entry.patterns[0], entry.patterns[1])
  expect tied.may_lose_to(room, entry.pairing)
  if is_sure_to_be_loose(room, entry.pairing) { expect entry.bond() == :loose }
}

// What `try_pairs` has to find. It stacks every pairing, and passes over none.
fn leaders_of_every_pairing(room: Room, found: [Pattern], tops_up_each: Bool) -> Leaders {
  var leaders = Leaders {}
  for wants_own_images in [true, false] {
    for i, first in found {
      for j, other in found {
        if (i == j) != wants_own_images { continue }
        for second in other.images() {
          plain = stack_up(room, [first, second], Pairing(room.carton, first.bases, second.bases))
          entry = if tops_up_each { plain.topped_up(room) } else { plain }
          expect_fair_shortcuts(room, entry)
          leaders.consider(entry)
        }
      }
    }
  }

  leaders
}

fn Leaders.stacks(self, room: Room) -> [List<Layer>?; 2] {
  [@fullest.map(entry => entry.layers(room)), @interlocked.map(entry => entry.layers(room))]
}

fn expect_best_is_not_passed_over(room: Room, tops_up_each: Bool) {
  found = patterns.find(room.carton, room.pallet)
  expect try_pairs(room, found, tops_up_each).stacks(room)
    == leaders_of_every_pairing(room, found, tops_up_each).stacks(room)
}

type MailerSide = Int where 22 <= it <= 45
type Layers = Int where 1 <= it <= 12
type Tenths = Int where 0 <= it <= 100
type MaxCartons = Int where 1 <= it <= 80

test "no pairing that the search passes over would have led" (
  length: MailerSide,
  width: MailerSide,
  layers: Layers,
  rating: Tenths,
  overhang: Small,
  min_support: goods.SupportPercent,
  max_cartons: MaxCartons?,
  tops_up_each: Bool,
) {
  carton = Carton { length, width, height: 1, weight: 10, max_load: rating }
  pallet = Pallet {
    ..euro,
    length: 120,
    width: 80,
    max_height: 150 + layers,
    overhang,
    min_support,
  }

  expect_best_is_not_passed_over(Room(carton, pallet, max_cartons.map(n => Int(n))), tops_up_each)
}

// Few of their cartons cross a seam, but those may be all that a short stack has on top.
test "nor would one of nearly square cartons, however low their stack is" {
  carton = Carton {
    length: 290,
    width: each(250, 275),
    height: 100,
    weight: 10,
    max_load: each(6, 15, 40),
  }

  pallet = Pallet { ..euro, overhang: 20, min_support: 60 }
  expect_best_is_not_passed_over(Room(carton, pallet, each(none, 13, 14, 30)), tops_up_each: true)
}
