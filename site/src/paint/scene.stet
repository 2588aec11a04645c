import browser
import ../clues { Clues }
import ../layout
import ../cell { Cell }
import ../sheet { Sheet }
import ../streams
import ../tracing { Tracing }
import ../trail { Trail }
import ./arrows
import ./flow
import ./marks
import ./measures
import ./pastry
import ./soak
import ./still { Still }

const cursor_teal = "#136770"

// What's drawn over the pastry.
pub type Overlay =
  | nothing
  | guess(tracing: Tracing)
  | hint(trails: List<Trail>, targets: List<Cell>)
  | soaking(tracing: Tracing, seconds: F64)

// Everything that one frame shows.
pub data Scene { clues: Clues, sheet: Sheet, cursor: Cell?, overlay: Overlay, seconds: F64 }

// An easel remembers its slab, so each puzzle needs one of its own.
pub type Easel { canvas: HTMLCanvasElement, dry: Still, soaked: Still }

pub fn Easel.new(canvas: HTMLCanvasElement) -> Easel {
  Easel { canvas, dry: Still(), soaked: Still() }
}

// An easel that's kept from one frame to the next needs this.
pub fn Easel.watch_for_wipes(self) {
  @dry.watch_for_wipes()
  @soaked.watch_for_wipes()
}

pub fn Easel.paint(self, scene: Scene) {
  pen = fresh_pen(@canvas, scene) else return
  shape = scene.clues.shape
  @dry.draw(pen, still_pen => {
    measures.draw_tray(still_pen, shape)
    pastry.draw_slab(still_pen, shape)
    pastry.draw_texture(still_pen, shape)
  })

  draw_pouring(pen, scene)
  @draw_overlay(pen, scene)
  pastry.draw_names(pen, shape)
  draw_clues(pen, scene.clues)
  draw_marks(pen, scene)
  if scene.overlay is :guess(tracing) { flow.draw_comparison(pen, scene.clues, tracing) }
  if scene.overlay is :soaking(tracing, seconds) and soak.is_through(shape, seconds) {
    flow.draw_comparison(pen, scene.clues, tracing)
  }
}

// Wipes the canvas, gives it one pixel for each of the screen's, and scales the layout to fit.
fn fresh_pen(canvas: HTMLCanvasElement, scene: Scene) -> CanvasRenderingContext2D? {
  (width, height) = (layout.width(scene.clues.shape), layout.height(scene.clues.shape))
  scale = F64(canvas.client_width) * window.device_pixel_ratio / width
  (pixels_across, pixels_down) = (whole_pixels(width * scale), whole_pixels(height * scale))
  if canvas.width != pixels_across or canvas.height != pixels_down {
    canvas.width = pixels_across
    canvas.height = pixels_down
  }

  pen = try canvas.get_context("2d")
  pen.reset_transform()
  pen.clear_rect(0, 0, pixels_across, pixels_down)
  pen.scale(scale, scale)
  pen.line_cap = :round
  pen.line_join = :round
  pen
}

fn whole_pixels(length: F64) -> Int { length.round().to_int_clamped(1, 16384) }

fn draw_pouring(pen: CanvasRenderingContext2D, scene: Scene) {
  for column, drops in scene.clues.spoonfuls {
    flow.draw_streams(pen, [streams.from_spoon(column, drops)], scene.seconds)
  }
}

fn Easel.draw_overlay(self, pen: CanvasRenderingContext2D, scene: Scene) {
  shape = scene.clues.shape
  match scene.overlay {
    :nothing => {}
    :guess(tracing) => flow.draw_streams(pen, streams.through_slab(shape, tracing), scene.seconds)
    :hint(trails, targets) => {
      for trail in trails { arrows.draw_trail(pen, shape, trail, scene.seconds) }
      for cell in targets { marks.draw_frame(pen, cell, arrows.rose) }
    }
    :soaking(tracing, seconds) => {
      pen.save()
      soak.clip_to_soaked(pen, scene.clues.puddles, seconds)
      @draw_soaked(pen, scene.clues, tracing, scene.seconds)
      pen.restore()
    }
  }
}

fn Easel.draw_soaked(
  self,
  pen: CanvasRenderingContext2D,
  clues: Clues,
  tracing: Tracing,
  seconds: F64,
) {
  shape = clues.shape
  running = streams.through_slab(shape, tracing)
  @soaked.draw(pen, still_pen => {
    soak.draw_gold(still_pen, shape, running)
    pastry.draw_texture(still_pen, shape)
  })

  flow.draw_streams(pen, running, seconds)
  soak.draw_sparkles(pen, shape, seconds)
  soak.draw_amounts(pen, clues, tracing)
}

// A finished slice shows only its nuts, without the player's working.
fn draw_marks(pen: CanvasRenderingContext2D, scene: Scene) {
  is_finished = scene.overlay is :soaking(_, _)
  for cell in scene.clues.shape.cells() {
    mark = scene.sheet.at(cell)
    if mark.shade == :nut or not is_finished { marks.draw_mark(pen, cell, mark) }
  }

  if scene.cursor is some(cell) and not is_finished { marks.draw_frame(pen, cell, cursor_teal) }
}

fn draw_clues(pen: CanvasRenderingContext2D, clues: Clues) {
  claim before measures.draw_spoon(_, column, drops) { clues.spoonfuls.get(column) == drops }
  claim before measures.draw_puddle(_, _, column, drops) { clues.puddles.get(column) == drops }
  claim before measures.draw_sample(_, sample) { clues.samples.has(sample) }
  claim measures.draw_spoon.calls.size == clues.spoonfuls.size
  claim measures.draw_puddle.calls.size == clues.puddles.size
  claim measures.draw_sample.calls.size == clues.samples.size

  for column, drops in clues.spoonfuls { measures.draw_spoon(pen, column, drops) }
  for column, drops in clues.puddles { measures.draw_puddle(pen, clues.shape, column, drops) }
  for sample in clues.samples { measures.draw_sample(pen, sample) }
}
