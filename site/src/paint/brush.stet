// Colors and strokes that the whole picture shares.
import browser
import math { tau }
import ../layout { Point }

pub const ink = "#3d1f08"
pub const cream = "#fff6e0"
pub const syrup_gold = "#f2a818"
pub const syrup_light = "#ffdf80"
pub const syrup_dark = "#c9760a"

// The scale comes from a rounded width, so this is a little over the 10 pixels that are promised.
const smallest_css_pixels = 10.02

// A cell has no room for a larger font. It's enough for a Feast in a window 360 pixels wide.
const largest_legible = 32

pub fn figures(size: Int) -> Text {
  "700 {size}px 'Palatino Linotype', Palatino, 'Noto Serif', serif"
}

pub fn labels(size: Int) -> Text { "600 {size}px system-ui, sans-serif" }

// The size of font to use in place of `size`, which is larger if the board is drawn so small that
// it couldn't be read.
pub fn legible(pen: CanvasRenderingContext2D, size: Int) -> Int {
  scale = pen.get_transform().a / window.device_pixel_ratio
  (smallest_css_pixels / scale).ceil().to_int_clamped(size, largest_legible)
}

pub fn write(pen: CanvasRenderingContext2D, text: Str, at: Point, font: Str, color: Str) {
  pen.font = font
  pen.fill_style = color
  pen.text_align = :center
  pen.text_baseline = :alphabetic

  // Fonts disagree about where their middle is, so this centers on the height of a digit.
  pen.fill_text(text, at.x, at.y + pen.measure_text("0").actual_bounding_box_ascent / 2.0)
}

// Fills an ellipse in the pen's current style, and leaves it as the path.
pub fn oval(
  pen: CanvasRenderingContext2D,
  at: Point,
  radius_x: F64,
  radius_y: F64,
  tilt: F64 = 0.0,
) {
  pen.begin_path()
  pen.ellipse(at.x, at.y, radius_x, radius_y, tilt, 0, tau)
  pen.fill()
}

// A gradient down the picture, through evenly spaced colors.
pub fn fade(pen: CanvasRenderingContext2D, top: F64, bottom: F64, colors: [Str]) -> CanvasGradient {
  gradient = pen.create_linear_gradient(0, top, 0, bottom)
  for i, color in colors {
    gradient.add_color_stop(F64(i) / F64(colors.size - 1), color)
  }

  gradient
}

// A number from 0 to 1 that looks random, but is the same in every frame.
pub fn grain(a: Int, b: Int) -> F64 {
  scrambled = (F64(a) * 127.1 + F64(b) * 311.7 + 1.3).sin() * 43758.5453
  scrambled - scrambled.floor()
}
