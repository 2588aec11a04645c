// The clues: spoonfuls above the slab, samples in it and puddles under it.
import browser
import ../cell { Shape }
import ../clues { Sample }
import ../layout { Point, center, column_middle, puddle_y, spoon_y }
import ./brush {
  cream, fade, figures, grain, ink, legible, oval, syrup_dark, syrup_gold, syrup_light, write,
}

pub fn draw_spoon(pen: CanvasRenderingContext2D, column: Int, drops: Int) {
  claim before write(_, text, _, _, _) { text == "{drops}" }
  claim write.calls.size == 1

  bowl = Point { x: column_middle(column) + 4.0, y: spoon_y }
  tilt = 0.42
  pen.fill_style = fade(pen, 0.0, spoon_y, ["#f4f8f5", "#8fa2a0"])
  pen.begin_path()
  pen.move_to(bowl.x - 4.0, bowl.y)
  pen.quadratic_curve_to(bowl.x + 20.0, bowl.y - 46.0, bowl.x + 25.0, bowl.y - 74.0)
  pen.arc(bowl.x + 32.0, bowl.y - 72.0, 7.3, 3.4, 0.7)
  pen.quadratic_curve_to(bowl.x + 19.0, bowl.y - 46.0, bowl.x + 4.0, bowl.y)
  pen.fill()
  pen.fill_style = fade(pen, bowl.y - 32.0, bowl.y + 32.0, ["#f4f8f5", "#8fa2a0"])
  oval(pen, bowl, 27.0, 32.0, tilt: tilt)
  pen.fill_style = fade(pen, bowl.y - 26.0, bowl.y + 30.0, [syrup_light, syrup_gold])
  oval(pen, bowl.plus(-1.0, 2.0), 22.5, 27.0, tilt: tilt)
  pen.fill_style = "rgb(255 255 255 / 0.65)"
  oval(pen, bowl.plus(-12.0, -11.0), 2.2, 7.0, tilt: 0.7)
  write(pen, "{drops}", bowl.plus(-1.0, 2.0), figures(33), ink)
}

pub fn draw_tray(pen: CanvasRenderingContext2D, shape: Shape) {
  top = puddle_y(shape) - 38.0
  pen.fill_style = fade(pen, top, top + 80.0, ["#c9784a", "#f0b088", "#8d4524"])
  pen.begin_path()
  pen.round_rect(8, top, layout.width(shape) - 16.0, 80, 40)
  pen.fill()
  pen.fill_style = fade(pen, top, top + 72.0, ["#3f1c0e", "#7d3c1f"])
  pen.begin_path()
  pen.round_rect(15, top + 4.0, layout.width(shape) - 30.0, 68, 34)
  pen.fill()
}

pub fn draw_puddle(pen: CanvasRenderingContext2D, shape: Shape, column: Int, drops: Int) {
  claim before write(_, text, _, _, _) { text == "{drops}" }
  claim write.calls.size == 1

  at = Point { x: column_middle(column), y: puddle_y(shape) }
  if drops == 0 {
    write(pen, "0", at, figures(33), "#f0c9ad")
    return
  }

  radius = min(17.0 + 6.5 * F64(drops).sqrt(), 44.0)
  depth = 12.0 + radius * 0.33
  lobe = if grain(column, drops) < 0.5 { -0.4 } else { 0.4 }
  pen.fill_style = fade(pen, at.y - depth, at.y + depth + 8.0, [syrup_light, "#f8bb35", syrup_dark])
  oval(pen, at, radius, depth)
  oval(pen, at.plus(radius * lobe, depth * 0.5), radius * 0.6, depth * 0.6)
  pen.fill_style = "rgb(255 255 255 / 0.7)"
  oval(pen, at.plus(-radius * 0.62, -depth * 0.42), radius * 0.18, 2.0, tilt: -0.65)
  write(pen, "{drops}", at, figures(33), ink)
}

// A sample is marked by a little glazed tile.
pub fn draw_sample(pen: CanvasRenderingContext2D, sample: Sample) {
  claim before write(_, text, _, _, _) { text == "{sample.drops}" }
  claim write.calls.size == 1

  at = center(sample.cell)
  pen.fill_style = "rgb(61 31 8 / 0.3)"
  oval(pen, at.plus(0.0, 3.0), 27.0, 27.0)
  pen.fill_style = cream
  oval(pen, at, 27.0, 27.0)
  pen.fill_style = fade(pen, at.y - 24.0, at.y + 24.0, ["#1b7f86", "#0f525c"])
  oval(pen, at, 24.0, 24.0)
  write(pen, "{sample.drops}", at, figures(legible(pen, 31)), cream)
}
