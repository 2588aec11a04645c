// What the player puts on the slab: nuts, crosses and penciled amounts.
import browser
import ../cell { Cell }
import ../layout { Point, cell_height, cell_width, center, column_left, row_top }
import ../sheet { Mark }
import ./brush { fade, figures, grain, legible, oval, write }

const graphite = "#3c4350"

pub fn draw_mark(pen: CanvasRenderingContext2D, cell: Cell, mark: Mark) {
  claim before write(_, text, _, _, _) { mark.drops is some(drops) and text == "{drops}" }

  match mark.shade {
    :nut => draw_nut(pen, cell)
    :pastry => draw_cross(pen, center(cell).plus(-32.0, -25.0))
    :blank => {}
  }

  if mark.shown_drops() is some(drops) {
    pen.fill_style = "rgb(255 251 238 / 0.92)"
    oval(pen, center(cell), 23.0, 19.0)
    write(pen, "{drops}", center(cell), "italic {figures(legible(pen, 30))}", graphite)
  }
}

// A shelled pistachio, with some of its purple skin still on.
fn draw_nut(pen: CanvasRenderingContext2D, cell: Cell) {
  pen.save()
  pen.translate(center(cell).x, center(cell).y + 4.0)
  pen.rotate(0.5 * grain(cell.row, cell.column) - 0.25)
  if grain(cell.column, cell.row) < 0.5 { pen.scale(-1, 1) }
  pen.fill_style = "rgb(61 31 8 / 0.25)"
  oval(pen, Point { x: 0.0, y: 6.0 }, 35.0, 22.0)

  pen.begin_path()
  pen.move_to(37, 0)
  pen.bezier_curve_to(24, 28, -35, 33, -35, 0)
  pen.bezier_curve_to(-35, -33, 24, -28, 37, 0)
  pen.stroke_style = "#3f5618"
  pen.line_width = 3
  pen.stroke()
  pen.fill_style = fade(pen, -23.0, 23.0, ["#cfe27c", "#93bb45", "#5d8a2a"])
  pen.fill()
  pen.clip()
  draw_skin(pen)
  pen.restore()
}

fn draw_skin(pen: CanvasRenderingContext2D) {
  pen.fill_style = "rgb(134 62 84 / 0.8)"
  oval(pen, Point { x: -31.0, y: 6.0 }, 13.0, 24.0, tilt: -0.35)
  oval(pen, Point { x: -8.0, y: 23.0 }, 22.0, 8.0, tilt: 0.1)
  pen.stroke_style = "rgb(63 86 24 / 0.5)"
  pen.line_width = 1.6
  pen.begin_path()
  pen.move_to(37, 0)
  pen.quadratic_curve_to(10, 9, -16, 4)
  pen.stroke()
  pen.fill_style = "rgb(255 255 255 / 0.55)"
  oval(pen, Point { x: 0.0, y: -14.0 }, 14.0, 3.2, tilt: 0.1)
}

fn draw_cross(pen: CanvasRenderingContext2D, at: Point) {
  pen.stroke_style = graphite
  pen.line_width = 3.2
  pen.begin_path()
  for slant in [-6.0, 6.0] {
    pen.move_to(at.x - 6.0, at.y - slant)
    pen.line_to(at.x + 6.0, at.y + slant)
  }

  pen.stroke()
}

pub fn draw_frame(pen: CanvasRenderingContext2D, cell: Cell, color: Str) {
  pen.stroke_style = color
  pen.line_width = 3.5
  pen.begin_path()
  pen.round_rect(
    column_left(cell.column) + 2.5,
    row_top(cell.row) + 2.5,
    cell_width - 5.0,
    cell_height - 5.0,
    7,
  )
  pen.stroke()
}
