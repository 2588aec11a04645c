// The slab itself: its scored top, and the leaves of its cut face.
import browser
import ../cell { Shape, column_name }
import ../layout {
  Point, back_edge_y, cell_height, cell_width, column_left, column_middle, crust_y, filling_y,
  margin, row_top, slab_bottom, slab_width,
}
import ./brush { cream, fade, grain, labels, legible, oval, write }

const leaf_spacing = 7.8
const ripple_length = cell_width / 2.0

pub fn draw_slab(pen: CanvasRenderingContext2D, shape: Shape) {
  draw_top(pen, shape)
  pen.fill_style = fade(pen, filling_y, row_top(shape.rows), ["#fbeecb", "#f3dcaa"])
  pen.fill_rect(margin, filling_y, slab_width(shape), row_top(shape.rows) - filling_y)
}

// This goes over the slab's color, whether that's dry or soaked.
pub fn draw_texture(pen: CanvasRenderingContext2D, shape: Shape) {
  draw_rim(pen, shape)
  draw_leaves(pen, shape)
  draw_grid(pen, shape)
}

pub fn draw_names(pen: CanvasRenderingContext2D, shape: Shape) {
  size = legible(pen, 20)
  for column in 0..shape.columns {
    at = Point { x: column_middle(column), y: (crust_y + filling_y) / 2.0 }
    pen.fill_style = "#7a3d0e"
    oval(pen, at, 0.85 * F64(size), 0.65 * F64(size))
    write(pen, column_name(column), at, labels(size), cream)
  }

  for row in 0..shape.rows {
    at = Point { x: margin / 2.0, y: row_top(row) + cell_height / 2.0 }
    write(pen, "{row + 1}", at, labels(legible(pen, 22)), "#b5d3cd")
  }
}

fn draw_top(pen: CanvasRenderingContext2D, shape: Shape) {
  right = margin + slab_width(shape)
  pen.fill_style = fade(pen, back_edge_y, crust_y, ["#9c5516", "#d08c34"])
  pen.begin_path()
  pen.move_to(margin, crust_y + 1.0)
  pen.quadratic_curve_to(margin, back_edge_y, margin + 34.0, back_edge_y)
  pen.line_to(right - 34.0, back_edge_y)
  pen.quadratic_curve_to(right, back_edge_y, right, crust_y + 1.0)
  pen.fill()
  pen.save()
  pen.clip()
  for column in 0..shape.columns { draw_lozenge(pen, column) }

  pen.restore()
}

// One diamond of the scoring, with its pinch of ground pistachio.
fn draw_lozenge(pen: CanvasRenderingContext2D, column: Int) {
  middle = Point { x: column_middle(column), y: (back_edge_y + crust_y) / 2.0 }
  pen.fill_style = fade(pen, back_edge_y, crust_y, ["#cf8a31", "#f3c16b", "#dc9a3e"])
  pen.stroke_style = "#7a3d0e"
  pen.line_width = 2
  pen.begin_path()
  pen.move_to(column_left(column), middle.y)
  pen.line_to(middle.x, back_edge_y)
  pen.line_to(column_left(column + 1), middle.y)
  pen.line_to(middle.x, crust_y)
  pen.close_path()
  pen.fill()
  pen.stroke()
  for crumb in 0..26 {
    angle = F64(crumb) * 2.4
    reach = grain(column, crumb).sqrt()
    pen.fill_style = if crumb % 3 == 0 { "#b3cc5c" } else { "#6d9631" }
    oval(
      pen,
      middle.plus(23.0 * reach * angle.cos(), 10.0 * reach * angle.sin()),
      2.6,
      1.6,
      tilt: angle,
    )
  }
}

// The rim is toasted darker, to show that it can't hold a nut.
fn draw_rim(pen: CanvasRenderingContext2D, shape: Shape) {
  base_y = row_top(shape.rows)
  pen.fill_style = "rgb(186 112 34 / 0.3)"
  for column in [0, shape.columns - 1] {
    pen.fill_rect(column_left(column), filling_y, cell_width, base_y - filling_y)
  }

  for (top, bottom) in [(crust_y, filling_y), (base_y, slab_bottom(shape))] {
    pen.fill_style = fade(pen, top, bottom, ["#dfa352", "#b86f22"])
    pen.begin_path()
    pen.round_rect(margin - 3.0, top, slab_width(shape) + 6.0, bottom - top, 6)
    pen.fill()
  }
}

// Each leaf of phyllo is a wavering line, and they're dark and bright by turns.
fn draw_leaves(pen: CanvasRenderingContext2D, shape: Shape) {
  leaves = ((slab_bottom(shape) - crust_y) / leaf_spacing).to_int_clamped(0, 200)
  for leaf in 1..leaves {
    y = crust_y + F64(leaf) * leaf_spacing
    pen.stroke_style = if leaf % 2 == 0 { "rgb(160 96 24 / 0.2)" } else { "rgb(255 246 214 / 0.5)" }
    pen.line_width = 1.0 + 1.6 * grain(leaf, 98)
    pen.begin_path()
    pen.move_to(margin, y)
    for ripple in 0..2 * shape.columns {
      x = margin + F64(ripple + 1) * ripple_length
      swing = if (ripple + leaf / 3) % 2 == 0 { 6.0 } else { -6.0 }
      pen.quadratic_curve_to(x - ripple_length / 2.0, y + swing * grain(leaf, ripple), x, y)
    }

    pen.stroke()
  }
}

fn draw_grid(pen: CanvasRenderingContext2D, shape: Shape) {
  pen.fill_style = "rgb(122 61 14 / 0.42)"
  for column in 1..shape.columns {
    pen.fill_rect(column_left(column) - 0.8, filling_y, 1.6, row_top(shape.rows) - filling_y)
  }

  for row in 0..=shape.rows {
    pen.fill_rect(margin, row_top(row) - 0.8, slab_width(shape), 1.6)
  }
}
