// Where things go in the picture, in units that are scaled to fit the canvas.
import ./cell { Cell, Shape }

pub const cell_width = 92.0
pub const cell_height = 78.0
pub const margin = 44.0
pub const spoon_y = 84.0

// The slab is seen from a little above, so its scored top shows behind the cut face.
pub const back_edge_y = 140.0
pub const crust_y = 190.0
pub const filling_y = 218.0

const base_height = 18.0
const drip_height = 62.0
const room_under_puddles = 78.0

pub data Point { x: F64, y: F64 }

pub fn Point.plus(self, x: F64, y: F64) -> Point { Point { x: @x + x, y: @y + y } }

pub fn column_left(column: Int) -> F64 { margin + F64(column) * cell_width }
pub fn column_middle(column: Int) -> F64 { column_left(column) + cell_width / 2.0 }
pub fn row_top(row: Int) -> F64 { filling_y + F64(row) * cell_height }

pub fn center(cell: Cell) -> Point {
  Point { x: column_middle(cell.column), y: row_top(cell.row) + cell_height / 2.0 }
}

pub fn slab_width(shape: Shape) -> F64 { F64(shape.columns) * cell_width }
pub fn slab_bottom(shape: Shape) -> F64 { row_top(shape.rows) + base_height }
pub fn puddle_y(shape: Shape) -> F64 { slab_bottom(shape) + drip_height }
pub fn width(shape: Shape) -> F64 { slab_width(shape) + 2.0 * margin }
pub fn height(shape: Shape) -> F64 { puddle_y(shape) + room_under_puddles }
