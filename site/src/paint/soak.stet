// The finish, in which gold seeps down through the slab.
import browser
import math { pi }
import ../cell { Shape }
import ../clues { Clues }
import ../layout {
  Point, cell_height, cell_width, center, column_left, column_middle, crust_y, filling_y, margin,
  row_top, slab_width,
}
import ../streams { Stream }
import ../tracing { Tracing }
import ./brush { fade, figures, grain, ink, legible, oval, write }
import ./flow

const seconds_per_layer = 1.2
const longest_finger = 70.0

// The depth that the syrup has reached in every column.
fn depth(seconds: F64) -> F64 {
  crust_y - longest_finger / 2.0 + cell_height * seconds / seconds_per_layer
}

pub fn is_through(shape: Shape, seconds: F64) -> Bool { depth(seconds) > layout.slab_bottom(shape) }

// Limits the pen to what's been soaked. A finger runs ahead in each column, and it's longer where
// there's more syrup.
pub fn clip_to_soaked(pen: CanvasRenderingContext2D, puddles: [Int], seconds: F64) {
  y = depth(seconds)
  pen.begin_path()
  pen.move_to(margin, 0)
  pen.line_to(margin, y)
  for column, drops in puddles {
    (x, tip) = (column_middle(column), y + min(18.0 * F64(drops).sqrt(), longest_finger))
    pen.bezier_curve_to(x - 18.0, y, x - 30.0, tip, x, tip)
    pen.bezier_curve_to(x + 30.0, tip, x + 18.0, y, x + cell_width / 2.0, y)
  }

  pen.line_to(column_left(puddles.size), 0)
  pen.clip()
}

// The gold glows along the streams.
pub fn draw_gold(pen: CanvasRenderingContext2D, shape: Shape, streams: [Stream]) {
  pen.save()
  pen.begin_path()
  pen.rect(margin, filling_y, slab_width(shape), row_top(shape.rows) - filling_y)
  pen.fill_style = fade(pen, filling_y, row_top(shape.rows), ["#fbb822", "#eb9410"])
  pen.fill()
  pen.clip()
  pen.stroke_style = "rgb(255 232 105 / 0.16)"
  pen.begin_path()
  for stream in streams { flow.add_to_path(pen, stream) }
  for width in [22, 32, 42, 52, 62, 72] {
    pen.line_width = width
    pen.stroke()
  }

  pen.restore()
}

pub fn draw_amounts(pen: CanvasRenderingContext2D, clues: Clues, tracing: Tracing) {
  claim before write(_, text, at, _, _) {
    any center(cell) returned middle { identical(at, middle) and text == "{tracing.leaving(cell)}" }
  }

  size = legible(pen, 25)
  for cell in clues.shape.cells() {
    // A sample already shows its amount.
    if tracing.leaving(cell) == 0 or clues.sample_at(cell) is not none { continue }
    at = center(cell)
    pen.fill_style = fade(pen, at.y - 18.0, at.y + 18.0, ["#fff3c4", "#ffcf57"])
    oval(pen, at, 0.8 * F64(size), 0.72 * F64(size))
    write(pen, "{tracing.leaving(cell)}", at, figures(size), ink)
  }
}

// Each sparkle swells and fades, and then turns up somewhere else.
pub fn draw_sparkles(pen: CanvasRenderingContext2D, shape: Shape, seconds: F64) {
  pen.fill_style = "#fffbe8"
  for sparkle in 0..2 * shape.columns {
    life = seconds / 2.5 + grain(sparkle, 0)
    turn = life.floor().to_int_clamped(0, 1_000_000)
    at = Point {
      x: margin + slab_width(shape) * grain(sparkle, turn + 1),
      y: crust_y + (row_top(shape.rows) - crust_y) * grain(turn + 1, sparkle + 50),
    }

    draw_star(pen, at, 9.0 * (life * pi).sin().abs())
  }
}

fn draw_star(pen: CanvasRenderingContext2D, at: Point, radius: F64) {
  pen.begin_path()
  pen.move_to(at.x, at.y - radius)
  for (x, y) in [(radius, 0.0), (0.0, radius), (-radius, 0.0), (0.0, -radius)] {
    pen.quadratic_curve_to(at.x, at.y, at.x + x, at.y + y)
  }

  pen.fill()
}
