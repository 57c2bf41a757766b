// Where each cell goes in the rows of a packed road. A row is one vector.
//
// Cells run down the columns, so the next cell is in the same column of the next row, and only the
// last row has to be shifted to meet the first. With 3 rows:
//
//     0  3  6  ...  93
//     1  4  7  ...  94
//     2  5  8  ...  95
//
// A boundary goes with the cell that it leads into. There's always a spare cell, for the exit.

pub const columns = 32

pub data Grid { rows: Size } where rows >= 1

pub fn Grid.holding(cell_count: Size) -> Grid { Grid { rows: cell_count / columns + 1 } }

pub fn Grid.size(self) -> Size { @rows * columns }

// A slot counts along the rows, as memory does.
pub fn Grid.slot_of(self, cell: Size) -> Size { cell % @rows * columns + cell / @rows }

pub fn Grid.cell_in(self, slot: Size) -> Size { slot % columns * @rows + slot / columns }

test "every cell and the exit has a slot of its own" (cell_count: u8) {
  grid = Grid.holding(cell_count)
  for cell in 0..=Int(cell_count) {
    expect grid.slot_of(cell) < grid.size() and grid.cell_in(grid.slot_of(cell)) == cell
  }
}
