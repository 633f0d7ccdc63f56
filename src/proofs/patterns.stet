// Why every pattern keeps the rules. A block's cartons stay in its span, a layout's spans don't
// overlap, and no carton has less of the deck under it than one at a corner of its block.
part of patterns

spec fn Extent.is_base_of(self, carton: Carton) -> Bool {
  (@x == carton.length and @y == carton.width) or (@x == carton.width and @y == carton.length)
}

spec fn Extent.is_allowed_on(self, pallet: Pallet) -> Bool {
  0 <= @x <= pallet.length + 2 * pallet.overhang and 0 <= @y <= pallet.width + 2 * pallet.overhang
}

spec fn Block.holds_its_grid(self) -> Bool {
  @columns >= 0
    and @base.x > 0
    and 0 <= @columns * @base.x <= @span.x
    and @rows >= 0
    and @base.y > 0
    and 0 <= @rows * @base.y <= @span.y
}

spec fn Block.is_within(self, size: Extent) -> Bool {
  0 <= @x and @x + @span.x <= size.x and 0 <= @y and @y + @span.y <= size.y
}

spec fn Block.is_apart_from(self, other: Block) -> Bool {
  @x + @span.x <= other.x
    or other.x + other.span.x <= @x
    or @y + @span.y <= other.y
    or other.y + other.span.y <= @y
}

spec fn Block.is_corner_of(self, room: Extent, base: Extent) -> Bool {
  @holds_its_grid() and @x == 0 and @y == 0 and @base == base and @is_within(room)
}

spec fn Layout.is_arranged(self) -> Bool {
  @size.x >= 0
    and @size.y >= 0
    and (every block in @blocks { block.holds_its_grid() and block.is_within(@size) })
    and every i in 0..@blocks.size {
      every j in 0..i { @blocks[i].is_apart_from(@blocks[j]) }
    }
}

spec fn Layout.is_of(self, carton: Carton) -> Bool {
  every block in @blocks { block.base.is_base_of(carton) }
}

spec fn Layout.fills(self, room: Extent, base: Extent) -> Bool {
  @is_arranged()
    and @size.x <= room.x
    and @size.y <= room.y
    and every block in @blocks { block.base == base or block.base == base.turned() }
}

spec fn Layout.stands(self, carton: Carton, pallet: Pallet) -> Bool {
  @is_of(carton)
    and @is_arranged()
    and @size.is_allowed_on(pallet)
    and @blocks.sum(block => block.columns * block.rows) >= 1
    and every block in @blocks { @corners_rest_on_deck(block, pallet) }
}

spec fn offset_of(index: Int, count: Int, size: Int, span: Int) -> Int {
  if count == 1 { (span - size) / 2 } else { index * (span - size) / (count - 1) }
}

proof fn offsets_leave_room(index: Int, count: Int, size: Int, span: Int) {
  require 0 <= index < count, size > 0, count * size <= span
  claim 0 <= offset_of(0, count, size, span) <= offset_of(index, count, size, span)
  claim offset_of(index, count, size, span)
    <= offset_of(count - 1, count, size, span)
    <= span - size
  claim index == count - 1
    or offset_of(index, count, size, span) + size <= offset_of(index + 1, count, size, span)
}

spec fn Layout.x_of(self, block: Block, column: Int, pallet: Pallet) -> Int {
  (pallet.length - @size.x).floor_div(2)
    + block.x
    + offset_of(column, block.columns, block.base.x, block.span.x)
}

spec fn Layout.y_of(self, block: Block, row: Int, pallet: Pallet) -> Int {
  (pallet.width - @size.y).floor_div(2)
    + block.y
    + offset_of(row, block.rows, block.base.y, block.span.y)
}

// It's one of the block's size, between the block's corner cartons, and so within its span.
spec fn Layout.is_in_grid(self, base: Rect, block: Block, pallet: Pallet) -> Bool {
  left = (pallet.length - @size.x).floor_div(2) + block.x
  front = (pallet.width - @size.y).floor_div(2) + block.y
  block.columns > 0
    and block.rows > 0
    and base.size_x == block.base.x
    and base.size_y == block.base.y
    and @x_of(block, 0, pallet) <= base.x <= @x_of(block, block.columns - 1, pallet)
    and @y_of(block, 0, pallet) <= base.y <= @y_of(block, block.rows - 1, pallet)
    and left <= base.x <= left + block.span.x - base.size_x
    and front <= base.y <= front + block.span.y - base.size_y
}

spec fn length_on_deck(start: Int, size: Int, side: Int) -> Int {
  max(min(start + size, side) - max(start, 0), 0)
}

spec fn Layout.rests_at(self, block: Block, column: Int, row: Int, pallet: Pallet) -> Bool {
  along = length_on_deck(@x_of(block, column, pallet), block.base.x, pallet.length)
  across = length_on_deck(@y_of(block, row, pallet), block.base.y, pallet.width)
  100 * (along * across) >= pallet.min_support * (block.base.x * block.base.y)
}

spec fn Layout.corners_rest_on_deck(self, block: Block, pallet: Pallet) -> Bool {
  block.columns == 0
    or block.rows == 0
    or (@rests_at(block, 0, 0, pallet)
      and @rests_at(block, 0, block.rows - 1, pallet)
      and @rests_at(block, block.columns - 1, 0, pallet)
      and @rests_at(block, block.columns - 1, block.rows - 1, pallet))
}

proof fn corners_have_the_least(layout: Layout, block: Block, base: Rect, pallet: Pallet) {
  require layout.corners_rest_on_deck(block, pallet), layout.is_in_grid(base, block, pallet)
  claim rests_on_deck(base, pallet)

  along = length_on_deck(base.x, base.size_x, pallet.length)
  across = length_on_deck(base.y, base.size_y, pallet.width)
  left = length_on_deck(layout.x_of(block, 0, pallet), base.size_x, pallet.length)
  right = length_on_deck(layout.x_of(block, block.columns - 1, pallet), base.size_x, pallet.length)
  front = length_on_deck(layout.y_of(block, 0, pallet), base.size_y, pallet.width)
  back = length_on_deck(layout.y_of(block, block.rows - 1, pallet), base.size_y, pallet.width)

  // As a carton slides across the deck, the length that's on it rises, levels off and falls.
  prove along >= min(left, right) and across >= min(front, back)
  prove along * across >= min(left, right) * min(front, back)
}

proof fn expansion_stands(layout: Layout, pattern: Pattern, carton: Carton, pallet: Pallet) {
  require layout.stands(carton, pallet), pattern.bases.size > 0, has_no_overlap(pattern.bases)
  require every base in pattern.bases {
    any block in layout.blocks { layout.is_in_grid(base, block, pallet) }
  }

  claim pattern.stands(carton, pallet)

  prove every base in pattern.bases {
    every block in layout.blocks {
      if layout.is_in_grid(base, block, pallet) { rests_on_deck(base, pallet) }
    }
  } by {
    corners_have_the_least(layout, block, base, pallet)
  }
}

// Why a carton that has a place on the deck gets a pattern: plain rows are tried in a room that's
// the deck, made just large enough for one carton, and no place has more support than they do.

spec fn can_span(size: Int, side: Int, pallet: Pallet) -> Bool {
  size <= side + 2 * pallet.overhang and 100 * min(size, side) >= pallet.min_support * size
}

spec fn can_rest(x: Int, y: Int, pallet: Pallet) -> Bool {
  can_span(x, pallet.length, pallet)
    and can_span(y, pallet.width, pallet)
    and 100 * (min(x, pallet.length) * min(y, pallet.width)) >= pallet.min_support * (x * y)
}

spec fn Extent.suits(self, room: Extent, pallet: Pallet) -> Bool {
  can_rest(@x, @y, pallet) and room.x == max(pallet.length, @x) and room.y == max(pallet.width, @y)
}

spec fn is_room_for_one(x: Int, y: Int, carton: Carton, pallet: Pallet) -> Bool {
  (can_rest(carton.length, carton.width, pallet)
      and x == max(pallet.length, carton.length)
      and y == max(pallet.width, carton.width))
    or (can_rest(carton.width, carton.length, pallet)
      and x == max(pallet.length, carton.width)
      and y == max(pallet.width, carton.length))
}

proof fn a_place_has_a_room(carton: Carton, pallet: Pallet) {
  claim if has_a_place(carton, pallet) {
    can_rest(carton.length, carton.width, pallet) or can_rest(carton.width, carton.length, pallet)
  }

  prove every base: Rect {
    if is_layer_of([base], carton, pallet) and rests_on_deck(base, pallet) {
      can_rest(base.size_x, base.size_y, pallet)
    }
  } by {
    along = length_on_deck(base.x, base.size_x, pallet.length)
    across = length_on_deck(base.y, base.size_y, pallet.width)
    prove along * across <= min(base.size_x, pallet.length) * min(base.size_y, pallet.width)
  }
}
