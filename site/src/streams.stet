// The curves that the syrup runs along.
import ./cell { Cell, Shape }
import ./layout { Point, cell_height, center, column_middle, puddle_y, row_top }
import ./tracing { Tracing }

// A Bézier curve that carries some drops.
pub data Stream { from: Point, first_bend: Point, second_bend: Point, to: Point, drops: Int }

// The point that's this share of the way along it.
pub fn Stream.at(self, share: F64) -> Point {
  a = between(@from, @first_bend, share)
  b = between(@first_bend, @second_bend, share)
  c = between(@second_bend, @to, share)
  between(between(a, b, share), between(b, c, share), share)
}

fn between(from: Point, to: Point, share: F64) -> Point {
  from.plus((to.x - from.x) * share, (to.y - from.y) * share)
}

fn straight(from: Point, to: Point, drops: Int) -> Stream {
  (first_bend, second_bend) = (between(from, to, 1.0 / 3.0), between(from, to, 2.0 / 3.0))
  Stream { from, first_bend, second_bend, to, drops }
}

fn fall(column: Int, top: F64, bottom: F64, drops: Int) -> Stream {
  x = column_middle(column)
  straight(Point { x, y: top }, Point { x, y: bottom }, drops)
}

fn top_of(cell: Cell) -> Point { center(cell).plus(0.0, -cell_height / 2.0) }

// Runs over a nut's shoulder, and into the middle of the cell beside it.
fn spill(nut: Cell, side: Cell, drops: Int) -> Stream {
  from = top_of(nut)
  Stream {
    from,
    first_bend: from.plus(0.0, 34.0),
    second_bend: top_of(side),
    to: center(side),
    drops,
  }
}

pub fn from_spoon(column: Int, drops: Int) -> Stream {
  fall(column, layout.spoon_y, (layout.back_edge_y + layout.crust_y) / 2.0, drops)
}

pub fn through_slab(shape: Shape, tracing: Tracing) -> List<Stream> {
  var streams = List<Stream>()
  for cell in shape.cells() {
    arriving = tracing.arriving(cell)
    if tracing.has_nut(cell) {
      for side in [cell.left(), cell.right()] { streams.push(spill(cell, side, arriving / 2)) }
    } else {
      streams.push(straight(top_of(cell), center(cell), arriving))
      streams.push(straight(center(cell), top_of(cell.below()), tracing.leaving(cell)))
    }
  }

  for column, drops in tracing.puddles() {
    streams.push(fall(column, row_top(shape.rows), puddle_y(shape) - 21.0, drops))
  }

  streams.filter(stream => stream.drops > 0)
}
