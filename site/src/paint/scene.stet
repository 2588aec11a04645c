import browser
import ../clues { Clues }
import ../layout
import ../cell { Cell }
import ../sheet { Sheet }
import ../streams
import ../tracing { Tracing }
import ../trail { Trail }
import ./arrows
import ./flow
import ./marks
import ./measures
import ./pastry

// Everything that one frame shows.
pub data Scene {
  clues: Clues,
  sheet: Sheet,
  cursor: Cell?,
  tracing: Tracing?,
  trails: List<Trail>,
  hinted: List<Cell>,
  seconds: F64,
}

pub fn paint(canvas: HTMLCanvasElement, scene: Scene) {
  pen = fresh_pen(canvas, scene) else return
  shape = scene.clues.shape
  measures.draw_tray(pen, shape)
  pastry.draw_slab(pen, shape)
  pastry.draw_texture(pen, shape)

  // A hint is about the real syrup, so the guess fades while one is showing.
  pen.global_alpha = if scene.trails.is_empty() { 1.0 } else { 0.15 }
  draw_syrup(pen, scene)
  pen.global_alpha = 1
  for trail in scene.trails { arrows.draw_trail(pen, shape, trail, scene.seconds) }
  for cell in scene.hinted { marks.draw_frame(pen, cell, arrows.rose) }
  pastry.draw_names(pen, shape)
  draw_clues(pen, scene.clues)
  for cell in shape.cells() { marks.draw_mark(pen, cell, scene.sheet.at(cell)) }
  if scene.cursor is some(cell) { marks.draw_frame(pen, cell, "#136770") }
  if scene.tracing is some(tracing) { flow.draw_comparison(pen, scene.clues, tracing) }
}

// Wipes the canvas, gives it one pixel for each of the screen's, and scales the layout to fit.
fn fresh_pen(canvas: HTMLCanvasElement, scene: Scene) -> CanvasRenderingContext2D? {
  (width, height) = (layout.width(scene.clues.shape), layout.height(scene.clues.shape))
  scale = F64(canvas.client_width) * window.device_pixel_ratio / width
  (pixels_across, pixels_down) = (whole_pixels(width * scale), whole_pixels(height * scale))
  if canvas.width != pixels_across or canvas.height != pixels_down {
    canvas.width = pixels_across
    canvas.height = pixels_down
  }

  pen = try canvas.get_context("2d")
  pen.reset_transform()
  pen.clear_rect(0, 0, pixels_across, pixels_down)
  pen.scale(scale, scale)
  pen.line_cap = :round
  pen.line_join = :round
  pen
}

fn whole_pixels(length: F64) -> Int { length.round().to_int_clamped(1, 16384) }

fn draw_syrup(pen: CanvasRenderingContext2D, scene: Scene) {
  var running = List<streams.Stream>()
  for column, drops in scene.clues.spoonfuls { running.push(streams.from_spoon(column, drops)) }
  if scene.tracing is some(tracing) { running += streams.through_slab(scene.clues.shape, tracing) }
  flow.draw_streams(pen, running, scene.seconds)
}

fn draw_clues(pen: CanvasRenderingContext2D, clues: Clues) {
  for column, drops in clues.spoonfuls { measures.draw_spoon(pen, column, drops) }
  for column, drops in clues.puddles { measures.draw_puddle(pen, clues.shape, column, drops) }
  for sample in clues.samples { measures.draw_sample(pen, sample) }
}
