// A hint's trail, drawn as a band with arrowheads that climb along it.
import browser
import ../cell { Cell, Shape }
import ../layout { Point, center, column_middle, puddle_y, spoon_y }
import ../trail { Trail }
import ./brush { cream, oval }

pub const rose = "#d6336c"
const arrow_spacing = 26.0
const arrow_speed = 30.0

pub fn draw_trail(pen: CanvasRenderingContext2D, shape: Shape, trail: Trail, seconds: F64) {
  points = trail.stops.map(stop => place(stop, shape))
  pen.fill_style = rose
  for end in [points[0], points[points.size - 1]] { oval(pen, end, 14.0, 14.0) }
  pen.stroke_style = rose
  pen.line_width = 18
  pen.begin_path()
  for point in points { pen.line_to(point.x, point.y) }
  pen.stroke()
  for i in 1..points.size { draw_arrowheads(pen, points[i - 1], points[i], seconds) }
}

fn place(stop: Cell, shape: Shape) -> Point {
  if shape.has(stop) { return center(stop) }
  Point {
    x: column_middle(stop.column),
    y: if stop.row < 0 { spoon_y } else { puddle_y(shape) - 26.0 },
  }
}

fn draw_arrowheads(pen: CanvasRenderingContext2D, from: Point, to: Point, seconds: F64) {
  (across, down) = (to.x - from.x, to.y - from.y)
  pen.save()
  pen.translate(from.x, from.y)
  pen.rotate(down.atan2(across))
  pen.stroke_style = cream
  pen.line_width = 2.5
  pen.begin_path()
  var distance = seconds * arrow_speed % arrow_spacing
  while distance < across.hypot(down) {
    pen.move_to(distance - 3.0, -5)
    pen.line_to(distance + 2.0, 0)
    pen.line_to(distance - 3.0, 5)
    distance += arrow_spacing
  }

  pen.stroke()
  pen.restore()
}
