// Finds ways to lay out one layer. Each is centered on the pallet, and could stand on its deck.
import ./geometry { Layer, Rect, deck, shared_area }
import ./goods { Carton, Length, Pallet }

pub table Family | title: Str {
  rows           | "rows"
}

pub data Pattern { family: Family, bases: Layer }

data Extent { x: Int, y: Int }

// A grid of cartons that all face the same way. Any slack in `span` is spread between them.
data Block { x: Int, y: Int, columns: Int, rows: Int, base: Extent, span: Extent }

// A pattern that hasn't been expanded into cartons. Its blocks are placed from its own corner.
data Layout { family: Family, size: Extent, blocks: List<Block> }

// As many cartons as fit in the room, packed tight.
fn fill(room: Extent, base: Extent) -> Block {
  var columns = room.x / base.x, rows = room.y / base.y
  if columns == 0 or rows == 0 {
    columns = 0
    rows = 0
  }

  Block { x: 0, y: 0, columns, rows, base, span: Extent { x: columns * base.x, y: rows * base.y } }
}

fn Block.count(self) -> Int { @columns * @rows }
fn Layout.count(self) -> Int { @blocks.sum(block => block.count()) }

// Where one of `count` cartons starts in a span. A lone carton goes in the middle.
fn offset(index: Int, count: Int, size: Int, span: Int) -> Int {
  if count == 1 { (span - size) / 2 } else { index * (span - size) / (count - 1) }
}

fn Layout.base_at(self, block: Block, column: Int, row: Int, pallet: Pallet) -> Rect {
  left = (pallet.length - @size.x).floor_div(2) + block.x
  front = (pallet.width - @size.y).floor_div(2) + block.y
  Rect {
    x: left + offset(column, block.columns, block.base.x, block.span.x),
    y: front + offset(row, block.rows, block.base.y, block.span.y),
    size_x: block.base.x,
    size_y: block.base.y,
  }
}

fn Layout.expand(self, pallet: Pallet) -> Pattern {
  var bases = Layer()
  for block in @blocks {
    for row in 0..block.rows {
      for column in 0..block.columns { bases.push(@base_at(block, column, row, pallet)) }
    }
  }

  Pattern { family: @family, bases }
}

// A block's corners have the least of the deck under them, so the rest needn't be tried.
fn Layout.stands_on_deck(self, pallet: Pallet) -> Bool {
  @blocks.all(
    block => block.count() == 0 or [0, block.columns - 1].all(column => {
      [0, block.rows - 1].all(row => {
        base = @base_at(block, column, row, pallet)
        pallet.is_enough_support(shared_area(base, deck(pallet)), base.area())
      })
    })
  )
}

// The lengths that are worth trying along one side. The most overhang isn't always the best, since
// it may leave a corner carton with too little of the deck under it.
fn spans(side: Length, carton: Carton, pallet: Pallet) -> List<Int> {
  reach = max(carton.length, carton.width) * (100 - pallet.min_support) / 100
  longest = side + 2 * min(pallet.overhang, reach)
  var lengths: List<Int> = [side]
  for size in [carton.length, carton.width] {
    // Past two more, a carton would be off the deck altogether.
    for count in side / size + 1..=min(longest / size, side / size + 2) {
      lengths.push_unique(count * size)
    }
  }

  lengths
}

// Returns nothing if the carton doesn't fit on the pallet at all.
pub fn find(carton: Carton, pallet: Pallet) -> List<Pattern> {
  lengthwise = Extent { x: carton.length, y: carton.width }
  crosswise = Extent { x: carton.width, y: carton.length }
  var layouts = List<Layout>()
  for x in spans(pallet.length, carton, pallet) {
    for y in spans(pallet.width, carton, pallet) {
      for base in [lengthwise, crosswise] {
        block = fill(Extent { x, y }, base)
        layout = Layout { family: :rows, size: block.span, blocks: [block] }
        if block.count() > 0 and layout.stands_on_deck(pallet) { layouts.push_unique(layout) }
      }
    }
  }

  layouts.sorted_by(layout => -layout.count()).map(layout => layout.expand(pallet))
}
