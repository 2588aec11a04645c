import browser

// A part of the picture that doesn't move. It's painted once for each size of the canvas, and is
// copied into every frame.
pub type Still { canvas: HTMLCanvasElement }

pub fn Still.new() -> Still {
  canvas = document.create_element("canvas")
  canvas.width = 0
  Still { canvas }
}

// A browser may wipe a canvas, as when the graphics driver restarts. It's then painted again.
pub fn Still.watch_for_wipes(self) {
  canvas = @canvas
  canvas.on_contextrestored(_ => canvas.width = 0)
}

pub fn Still.draw(self, pen: CanvasRenderingContext2D, paint: fn(CanvasRenderingContext2D)) {
  if @canvas.width != pen.canvas.width {
    @canvas.width = pen.canvas.width
    @canvas.height = pen.canvas.height
    own_pen = @canvas.get_context("2d") else return
    scale = pen.get_transform().a
    own_pen.scale(scale, scale)
    own_pen.line_cap = :round
    paint(own_pen)
  }

  pen.save()
  pen.reset_transform()
  pen.draw_image(@canvas, 0, 0)
  pen.restore()
}
