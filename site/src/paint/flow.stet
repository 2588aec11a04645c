// Running syrup, and the tags that compare it with the clues.
import browser
import ../clues { Clues }
import ../layout { Point, cell_width, center, column_middle, puddle_y }
import ../streams { Stream }
import ../tracing { Tracing }
import ./brush { cream, labels, legible, oval, syrup_dark, syrup_gold, write }

const glint_spacing = 78.0
const glint_speed = 34.0
const gap_between_figures = 4.0

pub fn add_to_path(pen: CanvasRenderingContext2D, stream: Stream) {
  (a, b) = (stream.first_bend, stream.second_bend)
  pen.move_to(stream.from.x, stream.from.y)
  pen.bezier_curve_to(a.x, a.y, b.x, b.y, stream.to.x, stream.to.y)
}

fn thickness(stream: Stream) -> F64 { 3.2 * F64(stream.drops).sqrt() }

// All the edges are drawn first, so that streams melt together where they meet.
pub fn draw_streams(pen: CanvasRenderingContext2D, streams: [Stream], seconds: F64) {
  for (color, edge) in [(syrup_dark, 2.0), (syrup_gold, 0.0)] {
    pen.stroke_style = color
    for stream in streams {
      pen.line_width = thickness(stream) + edge
      pen.begin_path()
      add_to_path(pen, stream)
      pen.stroke()
    }
  }

  pen.fill_style = "rgb(255 240 180 / 0.9)"
  for stream in streams { draw_glint(pen, stream, seconds) }
}

// A glint is placed by its depth, so it passes from one stream to the next and parts at a nut.
fn draw_glint(pen: CanvasRenderingContext2D, stream: Stream, seconds: F64) {
  waves = (seconds * glint_speed - stream.from.y) / glint_spacing
  share = (waves - waves.floor()) * glint_spacing / (stream.to.y - stream.from.y)
  if share < 1.0 {
    oval(pen, stream.at(share), thickness(stream) * 0.3, thickness(stream) * 0.45)
  }
}

pub fn draw_comparison(pen: CanvasRenderingContext2D, clues: Clues, tracing: Tracing) {
  compare_puddles(pen, clues, tracing.puddles())
  compare_samples(pen, clues, tracing)
  tag_snags(pen, clues, tracing)
}

fn compare_puddles(pen: CanvasRenderingContext2D, clues: Clues, guessed: [Int]) {
  claim before write(_, text, at, _, _) {
    any column_middle(column) returned x {
      identical(at.x, x)
        and guessed.get(column) is some(drops)
        and (text == "gets {drops}" or text == "{drops}")
        and clues.puddles.get(column) != drops
    }
  }

  font = labels(legible(pen, 19))
  pen.font = font
  has_room = pen.measure_text("gets 00").width <= cell_width - gap_between_figures
  for column, drops in guessed {
    at = Point { x: column_middle(column), y: puddle_y(clues.shape) + 60.0 }
    if drops == clues.puddles[column] {
      draw_tick(pen, at)
    } else {
      write(pen, if has_room { "gets {drops}" } else { "{drops}" }, at, font, "#ffb9a3")
    }
  }
}

fn compare_samples(pen: CanvasRenderingContext2D, clues: Clues, tracing: Tracing) {
  claim before draw_tag(_, text, _) {
    any sample in clues.samples {
      text == "{tracing.leaving(sample.cell)}" and tracing.leaving(sample.cell) != sample.drops
    }
  }

  for sample in clues.samples {
    (at, drops) = (center(sample.cell), tracing.leaving(sample.cell))
    if drops == sample.drops {
      draw_tick(pen, at.plus(27.0, 22.0))
    } else {
      draw_tag(pen, "{drops}", at.plus(27.0, 12.0))
    }
  }
}

fn tag_snags(pen: CanvasRenderingContext2D, clues: Clues, tracing: Tracing) {
  for cell in clues.shape.cells() {
    if not tracing.is_snagged(cell) { continue }
    draw_tag(
      pen,
      if tracing.arriving(cell) == 0 { "dry" } else { "odd" },
      center(cell).plus(16.0, 9.5),
    )
  }
}

fn draw_tick(pen: CanvasRenderingContext2D, at: Point) {
  pen.fill_style = "#4f9a3c"
  oval(pen, at, 12.0, 12.0)
  pen.stroke_style = cream
  pen.line_width = 3
  pen.begin_path()
  pen.move_to(at.x - 5.5, at.y)
  pen.line_to(at.x - 1.5, at.y + 4.5)
  pen.line_to(at.x + 5.5, at.y - 4.5)
  pen.stroke()
}

// A tag hangs from its top edge, so that a larger one stays clear of a sample's own figure.
fn draw_tag(pen: CanvasRenderingContext2D, text: Str, top: Point) {
  claim before write(_, written, _, _, _) { written == text }
  claim write.calls.size == 1

  size = legible(pen, 18)
  height = F64(size) + 7.0
  width = height + F64(size) * F64(text.size - 1) * 2.0 / 3.0
  pen.fill_style = "#b33a26"
  pen.begin_path()
  pen.round_rect(top.x - width / 2.0, top.y, width, height, height / 2.0)
  pen.fill()
  write(pen, text, top.plus(0.0, height / 2.0), labels(size), cream)
}
