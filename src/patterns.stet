// Finds ways to lay out one layer. Each is centered on the pallet, and could stand on its deck.
part proofs/patterns

import ./geometry { Layer, Rect, bounds, deck, shared_area }
import ./goods { Carton, Length, Pallet }
import ./stack {
  has_a_place, has_no_overlap, has_only, is_layer_of, is_within_overhang, rests_on_deck,
}

pub table Family | title: Str {
  rows           | "rows"
  split          | "split blocks"
  pinwheel       | "pinwheel"
}

pub data Pattern { family: Family, bases: Layer }

// It keeps the rules as a layer above the first.
pub spec fn Pattern.fits(self, carton: Carton, pallet: Pallet) -> Bool {
  @bases.size > 0 and is_layer_of(@bases, carton, pallet)
}

// It keeps them as the first layer too.
pub spec fn Pattern.stands(self, carton: Carton, pallet: Pallet) -> Bool {
  @fits(carton, pallet) and every base in @bases { rests_on_deck(base, pallet) }
}

// The pattern as it is, mirrored each way, and turned half around, without repeats. It's mirrored
// within its own edges, since they may be half a millimeter off the pallet's center.
pub fn Pattern.images(self) -> List<Pattern> {
  claim every image in result {
    every carton: Carton {
      every pallet: Pallet {
        if @fits(carton, pallet) { image.fits(carton, pallet) }
      }
    }
  }

  edges = bounds(@bases)
  var images = List<Pattern>()
  for (flips_x, flips_y) in [(false, false), (true, false), (false, true), (true, true)] {
    invariant every image in images {
      every carton: Carton {
        every pallet: Pallet {
          if @fits(carton, pallet) { image.fits(carton, pallet) }
        }
      }
    }

    var bases = @bases.map(base => Rect {
      ..base,
      x: if flips_x { edges.left + edges.right - base.right() } else { base.x },
      y: if flips_y { edges.front + edges.back - base.back() } else { base.y },
    })

    spec mirrored = bases
    bases.sort_by(base => (base.y, base.x))
    prove every carton: Carton {
      every pallet: Pallet {
        if @fits(carton, pallet) { is_layer_of(bases, carton, pallet) }
      }
    } by {
      prove is_layer_of(mirrored, carton, pallet)
      stack.layer_in_any_order(bases, mirrored, carton, pallet)
    }

    images.push_unique(Pattern { family: @family, bases })
  }

  images
}

data Extent { x: Int, y: Int }

fn Extent.turned(self) -> Extent { Extent { x: @y, y: @x } }

// A grid of cartons that all face the same way. Any slack in `span` is spread between them.
data Block { x: Int, y: Int, columns: Int, rows: Int, base: Extent, span: Extent }

// A pattern that hasn't been expanded into cartons. Its blocks are placed from its own corner.
data Layout { family: Family, size: Extent, blocks: List<Block> }

// As many cartons as fit in the room, packed tight.
fn fill(room: Extent, base: Extent) -> Block {
  proved require room.x >= 0, room.y >= 0, base.x > 0, base.y > 0
  claim result.x == 0 and result.y == 0 and result.base == base
  claim result.holds_its_grid() and result.span.x <= room.x and result.span.y <= room.y

  var columns = room.x / base.x, rows = room.y / base.y
  if columns == 0 or rows == 0 {
    columns = 0
    rows = 0
  }

  Block { x: 0, y: 0, columns, rows, base, span: Extent { x: columns * base.x, y: rows * base.y } }
}

fn Block.count(self) -> Int { @columns * @rows }
fn Layout.count(self) -> Int { @blocks.sum(block => block.count()) }

// Where one of `count` cartons starts in a span. A lone carton goes in the middle.
fn offset(index: Int, count: Int, size: Int, span: Int) -> Int {
  claim result == offset_of(index, count, size, span)

  if count == 1 { (span - size) / 2 } else { index * (span - size) / (count - 1) }
}

fn Layout.base_at(self, block: Block, column: Int, row: Int, pallet: Pallet) -> Rect {
  claim result.x == @x_of(block, column, pallet) and result.size_x == block.base.x
  claim result.y == @y_of(block, row, pallet) and result.size_y == block.base.y

  left = (pallet.length - @size.x).floor_div(2) + block.x
  front = (pallet.width - @size.y).floor_div(2) + block.y
  Rect {
    x: left + offset(column, block.columns, block.base.x, block.span.x),
    y: front + offset(row, block.rows, block.base.y, block.span.y),
    size_x: block.base.x,
    size_y: block.base.y,
  }
}

fn Layout.expand(self, pallet: Pallet) -> Pattern {
  proved require @is_arranged()
  claim result.bases.size == @blocks.sum(block => block.columns * block.rows)
  claim has_no_overlap(result.bases)
  claim every base in result.bases {
    any block in @blocks { @is_in_grid(base, block, pallet) }
  }

  var bases = Layer()
  for at, block in @blocks {
    invariant bases.size == @blocks[..at].sum(done => done.columns * done.rows)
    invariant every base in bases {
      any done in 0..at { @is_in_grid(base, @blocks[done], pallet) }
    }

    bases.append(@bases_of(block, pallet))
  }

  Pattern { family: @family, bases }
}

fn Layout.bases_of(self, block: Block, pallet: Pallet) -> Layer {
  proved require block.holds_its_grid()
  claim result.size == block.columns * block.rows and has_no_overlap(result)
  claim every base in result { @is_in_grid(base, block, pallet) }

  var bases = Layer()
  for row in 0..block.rows {
    invariant row == block.rows
      or every base in bases { base.y + base.size_y <= @y_of(block, row, pallet) }

    proof offsets_leave_room(row, block.rows, block.base.y, block.span.y)
    for column in 0..block.columns {
      invariant column == block.columns or every base in bases {
        base.y + base.size_y <= @y_of(block, row, pallet)
          or base.x + base.size_x <= @x_of(block, column, pallet)
      }

      proof offsets_leave_room(column, block.columns, block.base.x, block.span.x)
      bases.push(@base_at(block, column, row, pallet))
    }
  }

  bases
}

// A block's corners have the least of the deck under them, so the rest needn't be tried.
fn Layout.stands_on_deck(self, pallet: Pallet) -> Bool {
  claim result == every block in @blocks { @corners_rest_on_deck(block, pallet) }

  @blocks.all(
    block => block.count() == 0 or [0, block.columns - 1].all(column => {
      [0, block.rows - 1].all(row => {
        base = @base_at(block, column, row, pallet)
        pallet.is_enough_support(shared_area(base, deck(pallet)), base.area())
      })
    })
  )
}

// The lengths that are worth trying along one side. The most overhang isn't always the best, since
// it may leave a corner carton with too little of the deck under it.
fn spans(side: Length, carton: Carton, pallet: Pallet) -> List<Int> {
  claim every length in result { side <= length <= side + 2 * pallet.overhang }
  claim every size in [carton.length, carton.width] {
    if can_span(size, side, pallet) { result.has(max(side, size)) }
  }

  reach = max(carton.length, carton.width) * (100 - pallet.min_support) / 100
  longest = side + 2 * min(pallet.overhang, reach)
  sizes = [carton.length, carton.width]

  var lengths: List<Int> = [side]
  for at, size in sizes {
    invariant every done in sizes[..at] {
      if side < done <= longest { lengths.has(done) }
    }

    // Past two more, a carton would be off the deck altogether.
    for count in side / size + 1..=min(longest / size, side / size + 2) {
      invariant if side < size and count > 1 { lengths.has(size) }

      lengths.push_unique(count * size)
    }
  }

  mixed = mixed_lengths(carton, side + 1, longest)
  picks = min(mixed.size, mixed_lengths_tried)
  for pick in 1..=picks { lengths.push_unique(mixed[pick * mixed.size / picks - 1]) }

  lengths
}

const mixed_lengths_tried = 4

// The lengths from `low` to `high` that a line of cartons facing both ways can have, in order.
fn mixed_lengths(carton: Carton, low: Int, high: Int) -> List<Int> {
  claim every length in result { low <= length <= high }

  var lengths = Set<Int>()
  for lengthwise in 1..=high / carton.length {
    invariant every length in lengths { low <= length <= high }

    used = lengthwise * carton.length
    for crosswise in max((low - used).ceil_div(carton.width), 1)..=(high - used) / carton.width {
      lengths.add(used + crosswise * carton.width)
    }
  }

  lengths.keys().sorted()
}

// The densest layouts often can't cross their seams, so slightly emptier ones are kept too.
const counts_kept = 3

// The best layouts of one family, best first.
type Shortlist {
  carton: Carton,
  pallet: Pallet,
  kept_per_count: Int,
  layouts: List<Layout> = [],
  least_count: Int = 1,
}
  claim @kept_per_count >= 1 and @least_count >= 1
  claim @layouts.size > 0 or @least_count == 1
  claim every layout in @layouts { layout.stands(@carton, @pallet) }

fn Layout.rank(self, pallet: Pallet) -> (Int, Int, Int, Int) {
  overhang = max(max(@size.x - pallet.length, @size.y - pallet.width), 0)
  (-@count(), overhang, @blocks.size, @size.x * @size.y)
}

fn Shortlist.offer(edit self, take layout: Layout) {
  proved require layout.is_of(@carton), layout.is_arranged(), layout.size.is_allowed_on(@pallet)
  claim @carton == old @carton and @pallet == old @pallet
  claim if old @layouts.size > 0 or (old layout).stands(@carton, @pallet) { @layouts.size > 0 }

  count = layout.count()
  if count < @least_count or not layout.stands_on_deck(@pallet) or @layouts.has(layout) { return }

  rank = layout.rank(@pallet)
  @layouts.insert(@layouts.partition_point(other => other.rank(@pallet) <= rank), layout)
  var kept = List<Layout>(), counts = 0
  for at, group in @layouts.chunks_by(other => other.count()) {
    invariant kept.size > 0 or at == 0
    invariant @least_count >= 1 and every other in kept { other.stands(@carton, @pallet) }

    kept.extend(group.first_items(@kept_per_count))
    counts += 1
    if counts == counts_kept {
      @least_count = group[0].count()
      break
    }
  }

  @layouts = kept
}

fn offer_rows(edit list: Shortlist, room: Extent, base: Extent) {
  proved require room.is_allowed_on(list.pallet), base.is_base_of(list.carton)
  claim list.carton == old list.carton and list.pallet == old list.pallet
  claim if old list.layouts.size > 0 or base.suits(room, list.pallet) { list.layouts.size > 0 }

  block = fill(room, base)
  layout = Layout { family: :rows, size: block.span, blocks: [block] }

  // Plain rows can go on the deck whenever their base suits the room.
  prove if base.suits(room, list.pallet) { layout.stands(list.carton, list.pallet) }

  list.offer(layout)
}

// Two blocks side by side, facing different ways. The shallower one is spread out, so that the
// layer's corners are square and can support its mirror image.
fn side_by_side(room: Extent, base: Extent, columns: Int) -> Layout? {
  proved require base.x > 0, base.y > 0, 0 <= columns * base.x <= room.x, room.y >= 0
  claim if result is some(layout) { layout.fills(room, base) }

  left = fill(Extent { x: columns * base.x, y: room.y }, base)
  right = fill(Extent { x: room.x - left.span.x, y: room.y }, base.turned())
  if left.count() == 0 or right.count() == 0 { return none }

  depth = max(left.span.y, right.span.y)
  Layout {
    family: :split,
    size: Extent { x: left.span.x + right.span.x, y: depth },
    blocks: [
      Block { ..left, span: Extent { x: left.span.x, y: depth } },
      Block { ..right, x: left.span.x, span: Extent { x: right.span.x, y: depth } },
    ],
  }
}

// One block at the side, and the rest of the room split the other way, with `rows` in front.
fn in_three(room: Extent, base: Extent, columns: Int, rows: Int) -> Layout? {
  proved require base.x > 0, base.y > 0
  proved require 0 <= columns * base.x <= room.x, 0 <= rows * base.y <= room.y
  claim if result is some(layout) { layout.fills(room, base) }

  left = fill(Extent { x: columns * base.x, y: room.y }, base)
  rest = room.x - left.span.x
  front = fill(Extent { x: rest, y: rows * base.y }, base)
  back = fill(Extent { x: rest, y: room.y - front.span.y }, base.turned())
  if left.count() == 0 or front.count() == 0 or back.count() == 0 { return none }

  width = max(front.span.x, back.span.x)
  depth = max(left.span.y, front.span.y + back.span.y)
  Layout {
    family: :split,
    size: Extent { x: left.span.x + width, y: depth },
    blocks: [
      Block { ..left, span: Extent { x: left.span.x, y: depth } },
      Block { ..front, x: left.span.x + width - front.span.x },
      Block { ..back, x: left.span.x + width - back.span.x, y: depth - back.span.y },
    ],
  }
}

// Swaps x and y.
fn Layout.turned(self) -> Layout {
  claim every room: Extent {
    every base: Extent {
      if @fills(room.turned(), base) { result.fills(room, base) }
    }
  }

  blocks = @blocks.map(block => Block {
    x: block.y,
    y: block.x,
    columns: block.rows,
    rows: block.columns,
    base: block.base.turned(),
    span: block.span.turned(),
  })

  Layout { family: @family, size: @size.turned(), blocks }
}

// The layouts whose first cut runs from front to back.
fn splits_across(room: Extent, base: Extent) -> List<Layout> {
  proved require room.x >= 0, room.y >= 0, base.x > 0, base.y > 0
  claim every layout in result { layout.fills(room, base) }

  var layouts = List<Layout>()
  for columns in 1..=room.x / base.x {
    if side_by_side(room, base, columns) is some(layout) { layouts.push(layout) }
  }

  for facing in [base, base.turned()] {
    for columns in 1..=room.x / facing.x {
      for rows in 1..=room.y / facing.y {
        if in_three(room, facing, columns, rows) is some(layout) { layouts.push(layout) }
      }
    }
  }

  layouts
}

fn offer_splits(edit list: Shortlist, room: Extent, base: Extent) {
  proved require room.is_allowed_on(list.pallet), base.is_base_of(list.carton)
  claim list.carton == old list.carton and list.pallet == old list.pallet

  for layout in splits_across(room, base) { list.offer(layout) }
  for layout in splits_across(room.turned(), base) { list.offer(layout.turned()) }
}

// Four blocks chase each other around the corners, and a fifth may fill the hole:
//
//     D D C C C
//     D D . B B
//     A A A B B
//
// A and C face one way and are chosen. B and D face the other, and take the room that's left.
fn offer_pinwheels(edit list: Shortlist, room: Extent, base: Extent) {
  proved require room.is_allowed_on(list.pallet), base.is_base_of(list.carton)
  claim list.carton == old list.carton and list.pallet == old list.pallet

  var corners = List<Block>()
  for columns in 1..=(room.x - base.y) / base.x {
    invariant every corner in corners { corner.is_corner_of(room, base) }

    for rows in 1..=(room.y - base.x) / base.y {
      corners.push(fill(Extent { x: columns * base.x, y: rows * base.y }, base))
    }
  }

  // Swapping A and C only turns the pattern around, so each pair is tried once.
  for index, a in corners {
    for c in corners[index..] {
      b = fill(Extent { x: room.x - a.span.x, y: room.y - c.span.y }, base.turned())
      d = fill(Extent { x: room.x - c.span.x, y: room.y - a.span.y }, base.turned())
      hole = Extent { x: room.x - b.span.x - d.span.x, y: room.y - a.span.y - c.span.y }
      if hole.x < 0 or hole.y < 0 { continue }

      along = fill(hole, base)
      across = fill(hole, base.turned())
      middle = if across.count() > along.count() { across } else { along }
      if a.count() + b.count() + c.count() + d.count() + middle.count() >= list.least_count {
        list.offer(pinwheel(a, b, c, d, middle))
      }
    }
  }
}

// Draws the blocks together, with each of the four in its own corner.
fn pinwheel(a: Block, b: Block, c: Block, d: Block, middle: Block) -> Layout {
  proved require every block in [a, b, c, d, middle] {
    block.holds_its_grid() and block.x == 0 and block.y == 0
  }

  claim result.is_arranged()

  size = Extent {
    x: max(max(a.span.x + b.span.x, d.span.x + c.span.x), d.span.x + middle.span.x + b.span.x),
    y: max(max(a.span.y + d.span.y, b.span.y + c.span.y), a.span.y + middle.span.y + c.span.y),
  }

  Layout {
    family: :pinwheel,
    size,
    blocks: [
      a,
      Block { ..b, x: size.x - b.span.x },
      Block { ..c, x: size.x - c.span.x, y: size.y - c.span.y },
      Block { ..d, y: size.y - d.span.y },
      Block {
        ..middle,
        x: (d.span.x + size.x - b.span.x - middle.span.x) / 2,
        y: (a.span.y + size.y - c.span.y - middle.span.y) / 2,
      },
    ],
  }
}

// Returns the fullest patterns first, or nothing if the carton doesn't fit on the pallet at all.
pub fn find(carton: Carton, pallet: Pallet) -> List<Pattern> {
  claim every pattern in result { pattern.stands(carton, pallet) }
  claim (result.size > 0) == has_a_place(carton, pallet)

  // Small cartons have many layouts that are as good as each other, and each is slow to try.
  cartons_in_layer = pallet.length * pallet.width / carton.base_area()
  empty = Shortlist { carton, pallet, kept_per_count: (300 / max(cartons_in_layer, 1)).clamp(1, 8) }
  var rows = Shortlist { ..empty, kept_per_count: 8 }, splits = copy empty, pinwheels = copy empty

  base = Extent { x: carton.length, y: carton.width }
  xs = spans(pallet.length, carton, pallet)
  ys = spans(pallet.width, carton, pallet)
  for i, x in xs {
    invariant rows.layouts.size > 0 or every tried in xs[..i] {
      every y in ys { not is_room_for_one(tried, y, carton, pallet) }
    }

    for j, y in ys {
      invariant rows.layouts.size > 0 or every tried in xs[..i] {
        every other in ys { not is_room_for_one(tried, other, carton, pallet) }
      }

      invariant rows.layouts.size > 0
        or every tried in ys[..j] { not is_room_for_one(x, tried, carton, pallet) }

      room = Extent { x, y }
      offer_rows(edit rows, room, base)
      if carton.length == carton.width { continue }

      offer_rows(edit rows, room, base.turned())
      offer_splits(edit splits, room, base)
      offer_pinwheels(edit pinwheels, room, base)
      offer_pinwheels(edit pinwheels, room, base.turned())
    }
  }

  proof a_place_has_a_room(carton, pallet)
  layouts = rows.layouts + splits.layouts + pinwheels.layouts
  found = layouts.sorted_by(layout => -layout.count()).map(layout => {
    pattern = layout.expand(pallet)
    proof expansion_stands(layout, pattern, carton, pallet)
    pattern
  })

  prove if found.size > 0 {
    is_layer_of([found[0].bases[0]], carton, pallet) and rests_on_deck(found[0].bases[0], pallet)
  }

  found
}
