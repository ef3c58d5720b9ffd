// A thin layer over the canvas, for flat colors with an ink outline. Paths are in SVG's notation.
import browser
import math { tau }
import ../rules/headline { Rating }

pub const ink = "#35212b"
pub const cream = "#fff8e8"
pub const brass = "#dba63f"
pub const wood = "#a5673f"
pub const dark_wood = "#7a4630"
pub const steel = "#cfdae0"
pub const red = "#d23b34"
pub const green = "#23805a"

// The guide's colors, on its ribbon and in the picture.
pub table color_of(rating: Rating) -> Literal {
  :harmful => "#c9302a"
  :helpful => "#5cc98f"
  :clear   => "#ffffff"
}

const outline_width = 3.0

// `least_text` is the smallest size of writing that can be read on this screen.
pub data Pen { context: CanvasRenderingContext2D, least_text: F64 = 0.0 }

pub fn Pen.shape(self, path: Str, color: Str, outlined: Bool = true) {
  traced = Path2D(path)
  @context.fill_style = color
  @context.fill(traced)
  if outlined {
    @set_stroke(ink, outline_width)
    @context.stroke(traced)
  }
}

pub fn Pen.oval(self, x: F64, y: F64, across: F64, down: F64, color: Str, outlined: Bool = true) {
  @context.begin_path()
  @context.ellipse(x, y, across, down, 0, 0, tau)
  @finish(color, outlined)
}

pub fn Pen.circle(self, x: F64, y: F64, radius: F64, color: Str, outlined: Bool = true) {
  @oval(x, y, radius, radius, color, outlined: outlined)
}

pub fn Pen.box(
  self,
  x: F64,
  y: F64,
  width: F64,
  height: F64,
  color: Str,
  corner: F64 = 3.0,
  outlined: Bool = true,
) {
  @context.begin_path()
  @context.round_rect(x, y, width, height, corner)
  @finish(color, outlined)
}

pub fn Pen.line(self, path: Str, color: Str = ink, width: F64 = outline_width) {
  @set_stroke(color, width)
  @context.stroke(Path2D(path))
}

pub fn Pen.dashes(self, path: Str, color: Str, width: F64 = outline_width) {
  @context.set_line_dash([2.0 * width, 3.0 * width])
  @line(path, color: color, width: width)
  @context.set_line_dash(List<F64>())
}

// A thick line with an outline, such as a limb or a pipe.
pub fn Pen.tube(self, path: Str, color: Str, width: F64) {
  @line(path, width: width + 2.0 * outline_width)
  @line(path, color: color, width: width)
}

// Fills a path with light that fades away to the right. `rgb` is three numbers, such as "255 0 0".
pub fn Pen.glow(self, path: Str, rgb: Str, length: F64) {
  fading = @context.create_linear_gradient(0, 0, length, 0)
  fading.add_color_stop(0, "rgb({rgb} / 0.6)")
  fading.add_color_stop(1, "rgb({rgb} / 0)")
  @context.fill_style = fading
  @context.fill(Path2D(path))
}

// Writes text with its middle at the given point.
pub fn Pen.write(self, text: Str, x: F64, y: F64, size: F64, color: Str = ink, halo: Str? = none) {
  @set_font(size)
  if halo is some(halo_color) {
    @set_stroke(halo_color, size / 4.0)
    @context.stroke_text(text, x, y)
  }

  @context.fill_style = color
  @context.fill_text(text, x, y)
}

// Draws with the origin moved to the given point. `turn` is in radians, clockwise.
pub fn Pen.at(
  self,
  x: F64,
  y: F64,
  turn: F64 = 0.0,
  scale: F64 = 1.0,
  opacity: F64 = 1.0,
  draw: fn(),
) {
  @context.save()
  @context.translate(x, y)
  @context.rotate(turn)
  @context.scale(scale, scale)
  if opacity < 1.0 { @context.global_alpha = max(opacity, 0.0) }
  draw()
  @context.restore()
}

pub fn Pen.inside(self, path: Str, draw: fn()) {
  @context.save()
  @context.clip(Path2D(path))
  draw()
  @context.restore()
}

fn Pen.finish(self, color: Str, outlined: Bool) {
  @context.fill_style = color
  @context.fill()
  if outlined {
    @set_stroke(ink, outline_width)
    @context.stroke()
  }
}

fn Pen.set_stroke(self, color: Str, width: F64) {
  @context.stroke_style = color
  @context.line_width = width
  @context.line_cap = :round
  @context.line_join = :round
}

fn Pen.set_font(self, size: F64) {
  @context.font = "bold {size}px Georgia, 'Liberation Serif', serif"
  @context.text_align = :center
  @context.text_baseline = :middle
}
