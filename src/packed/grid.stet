// Where each cell goes on a packed road, which holds `width` layouts of one street side by side.
//
// A row is one vector of 32 slots. Cells run down the columns, so the next cell is in the same slot
// of the next row, and only the last row has to be shifted to meet the first. A copy of it that's
// been shifted is kept above the first. With layouts a to p, and 4 rows:
//
//     --  --  ...  --  a3  b3  ...  p3
//     a0  b0  ...  p0  a4  b4  ...  p4
//     a1  b1  ...  p1  a5  b5  ...  p5
//     a2  b2  ...  p2  a6  b6  ...  p6
//     a3  b3  ...  p3  a7  b7  ...  p7
//
// A boundary goes with the cell that it leads into. There's always a spare cell, for the exit.

pub const row_slots = 32

// The vector loop does this many rows in each pass.
pub const rows_per_block = 4

pub data Grid { width: Size, rows: Size }
  where 1 <= width <= row_slots
    and row_slots % width == 0
    and rows >= 1
    and rows % rows_per_block == 0

pub fn Grid.holding(cell_count: Size, width: Size) -> Grid {
  require width >= 1, row_slots % width == 0
  claim result.width == width and cell_count < result.places()

  Grid { width, rows: (cell_count + 1).ceil_div(row_slots / width).round_up(rows_per_block) }
}

// This counts the spare ones.
pub fn Grid.cell_count(self) -> Size {
  claim result == @places()

  @rows * row_slots / @width
}

// The same, for claims.
pub spec fn Grid.places(self) -> Int {
  opaque

  @rows * (row_slots / @width)
}

pub fn Grid.slot_count(self) -> Size { (@rows + 1) * row_slots }

// The first layout's slot, counting along the rows as memory does. The others come right after it.
pub fn Grid.slot_of(self, cell: Size) -> Size {
  claim result == @first_slot(cell)

  (cell % @rows + 1) * row_slots + cell / @rows * @width
}

// The same, for claims.
pub spec fn Grid.first_slot(self, cell: Int) -> Int {
  opaque

  (cell % @rows + 1) * row_slots + cell / @rows * @width
}

// No two cells share a slot.
pub proof fn Grid.are_apart(self, a: Int, b: Int) {
  require 0 <= a < @places(), 0 <= b < @places(), a != b
  claim (@first_slot(a) - @first_slot(b)).abs() >= @width

  prove a / @rows < row_slots / @width and b / @rows < row_slots / @width
  prove a % @rows != b % @rows or a / @rows != b / @rows
}

// The next cell is just below, or else at the top of the next column. The last is in the corner.
pub proof fn Grid.leads_on(self, cell: Int) {
  require 0 <= cell < @places()

  spec here = @first_slot(cell)
  spec next = @first_slot(cell + 1)
  spec last_row = @rows * row_slots
  claim @first_slot(0) == row_slots
  claim if here < last_row {
    here + @width <= last_row and cell + 1 < @places() and next == here + row_slots
  } else if cell + 1 < @places() {
    here + 2 * @width <= last_row + row_slots and next == here - last_row + row_slots + @width
  } else {
    here + @width == last_row + row_slots
  }
}

test "every cell and the exit has slots of its own" (cell_count: u8) {
  grid = Grid.holding(cell_count, each(1, 16))
  var is_used = List.filled(grid.slot_count(), false)
  for cell in 0..=Int(cell_count) {
    for layout in 0..grid.width {
      expect not replace(edit is_used[grid.slot_of(cell) + layout], true)
    }
  }
}
