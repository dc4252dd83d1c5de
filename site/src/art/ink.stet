// A pen that draws as an engraver would, with a line around every patch of color. Paths are written
// in SVG's notation.
import browser
import math { tau }

pub const sepia = "#3d2c1e"
pub const paper = "#ecdcb4"

// A sketch has its lines, but no color yet.
pub data Ink { pen: CanvasRenderingContext2D, is_sketch: Bool = false }

pub fn Ink.shape(self, color: Str, path: Str) {
  outline = Path2D(path)
  @pen.fill_style = @shade(color)
  @pen.fill(outline, :nonzero)
  @pen.stroke(outline)
}

// Color with no line around it.
pub fn Ink.wash(self, color: Str, path: Str) {
  if @is_sketch { return }
  @pen.fill_style = color
  @pen.fill(Path2D(path), :nonzero)
}

pub fn Ink.line(self, path: Str) { @pen.stroke(Path2D(path)) }

pub fn Ink.stroke(self, color: Str, width: F64, path: Str) {
  @pen.save()
  @pen.stroke_style = color
  @pen.line_width = width
  @line(path)
  @pen.restore()
}

// A thick line of color with a line along each side, such as a cable.
pub fn Ink.cord(self, color: Str, width: F64, path: Str) {
  @pen.save()
  @pen.line_width = width + 2.0 * @pen.line_width
  @line(path)
  @pen.restore()
  @stroke(@shade(color), width, path)
}

// A round light that fades to nothing. `rgb` is its color, as in "255 200 0".
pub fn Ink.glow(self, rgb: Str, strength: F64, x: F64, y: F64, radius: F64) {
  light = @pen.create_radial_gradient(x, y, 0, x, y, radius)
  light.add_color_stop(0, "rgb({rgb} / {strength})")
  light.add_color_stop(1, "rgb({rgb} / 0)")
  @pen.fill_style = light
  @pen.fill_rect(x - radius, y - radius, 2.0 * radius, 2.0 * radius)
}

pub fn Ink.write(self, text: Str, x: F64, y: F64, size: Int, color: Str = sepia) {
  @pen.font = "italic {size}px 'Iowan Old Style', Palatino, Georgia, 'Liberation Serif', serif"
  @pen.text_align = :center
  @pen.fill_style = color
  @pen.fill_text(text, x, y)
}

// Draws with the origin moved, and then puts the pen back as it was. `turns` is a part of a circle.
pub fn Ink.at(self, x: F64, y: F64, draw: fn(), scale: F64 = 1.0, turns: F64 = 0.0) {
  @pen.save()
  @pen.translate(x, y)
  @pen.rotate(turns * tau)
  @pen.scale(scale, scale)
  draw()
  @pen.restore()
}

fn Ink.shade(self, color: Str) -> Text {
  if @is_sketch { "#efe6cc" } else { color }
}

pub fn oval(x: F64, y: F64, across: F64, down: F64) -> Text {
  half = "a{across} {down} 0 1 0"
  "M{x - across} {y} {half} {2.0 * across} 0 {half} {-2.0 * across} 0 Z"
}

pub fn circle(x: F64, y: F64, radius: F64) -> Text { oval(x, y, radius, radius) }

pub fn block(x: F64, y: F64, width: F64, height: F64, round: F64 = 0.0) -> Text {
  (across, down, corner) = (width - 2.0 * round, height - 2.0 * round, "a{round} {round} 0 0 1")
  "M{x + round} {y} h{across} {corner} {round} {round} v{down} {corner} {-round} {round} "
    + "h{-across} {corner} {-round} {-round} v{-down} {corner} {round} {-round} Z"
}
