const column_letters = "ABCDEFGHIJKLMNOPQRSTUVWXYZ"

// A place in the filling. Row 0 is just under the top crust, and the last row lies on the base.
pub data Cell { row: Int, column: Int }

pub fn Cell.above(self) -> Cell { Cell { ..self, row: @row - 1 } }
pub fn Cell.below(self) -> Cell { Cell { ..self, row: @row + 1 } }
pub fn Cell.left(self) -> Cell { Cell { ..self, column: @column - 1 } }
pub fn Cell.right(self) -> Cell { Cell { ..self, column: @column + 1 } }

// What the player calls it, such as "C2".
pub fn Cell.name(self) -> Text { "{column_name(@column)}{@row + 1}" }

pub fn column_name(column: Int) -> Text { "{Char(column_letters[column])}" }

// The size of the filling.
pub data Shape { rows: Size, columns: Size }

pub fn Shape.has(self, cell: Cell) -> Bool { 0 <= cell.row < @rows and 0 <= cell.column < @columns }

// The rim goes all the way round the slab. Its top and bottom are the crust and the base, which
// have no cells, and its sides are the first and last columns.
pub fn Shape.is_rim(self, cell: Cell) -> Bool { cell.column == 0 or cell.column == @columns - 1 }

// Every cell, in reading order.
pub fn Shape.cells(self) -> List<Cell> {
  claim every cell in result { @has(cell) }
  claim every row in 0..@rows {
    every column in 0..@columns { result.has(Cell { row, column }) }
  }

  cells = List.filled_by(@rows * @columns, i => Cell { row: i / @columns, column: i % @columns })
  prove every row in 0..@rows {
    every column in 0..@columns { cells[row * @columns + column] == Cell { row, column } }
  }

  cells
}

expect Cell { row: 1, column: 2 }.name() == "C2"

expect Shape { rows: 2, columns: 3 }.cells().map(cell => cell.name()).join(" ")
  == "A1 B1 C1 A2 B2 C2"
