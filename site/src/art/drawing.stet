// Short ways to draw on a canvas, and the framing that lets a drawing use its own units.
import browser
import math { tau }
import ../rules/vector { Vector }
import ./color { Color }

pub type Pen = CanvasRenderingContext2D

pub data Frame { left: F64, top: F64, right: F64, bottom: F64 }

pub fn Frame.width(self) -> F64 { @right - @left }
pub fn Frame.height(self) -> F64 { @bottom - @top }

// The frame around this one that has the shape of a canvas.
pub fn Frame.grown_to(self, width: F64, height: F64) -> Frame {
  scale = min(width / @width(), height / @height())
  (across, down) = ((width / scale - @width()) / 2.0, (height / scale - @height()) / 2.0)
  Frame { left: @left - across, top: @top - down, right: @right + across, bottom: @bottom + down }
}

// Wipes the canvas and fits the subject into it. Returns all that the canvas then shows.
pub fn begin(pen: Pen, subject: Frame) -> Frame {
  (width, height) = (F64(pen.canvas.width), F64(pen.canvas.height))
  frame = subject.grown_to(width, height)
  scale = width / frame.width()
  pen.reset_transform()
  pen.clear_rect(0, 0, width, height)
  pen.set_transform(scale, 0, 0, scale, -frame.left * scale, -frame.top * scale)
  pen.line_cap = :round
  pen.line_join = :round
  frame
}

// Adds a closed shape to the current path.
pub fn add_shape(pen: Pen, corners: [Vector]) {
  for index, corner in corners {
    if index == 0 { pen.move_to(corner.x, corner.y) } else { pen.line_to(corner.x, corner.y) }
  }

  pen.close_path()
}

// These three each begin a new path, for `fill` or `stroke` to paint.
pub fn shape(pen: Pen, corners: [Vector]) {
  pen.begin_path()
  add_shape(pen, corners)
}

pub fn circle(pen: Pen, center: Vector, radius: F64) {
  pen.begin_path()
  pen.arc(center.x, center.y, radius, 0, tau)
}

pub fn line(pen: Pen, from: Vector, to: Vector) {
  pen.begin_path()
  pen.move_to(from.x, from.y)
  pen.line_to(to.x, to.y)
}

pub fn fill(pen: Pen, color: Str) {
  pen.fill_style = color
  pen.fill()
}

pub fn stroke(pen: Pen, color: Str, width: F64) {
  pen.stroke_style = color
  pen.line_width = width
  pen.stroke()
}

pub fn box(pen: Pen, frame: Frame, color: Str) {
  pen.fill_style = color
  pen.fill_rect(frame.left, frame.top, frame.width(), frame.height())
}

// Fills a frame with colors that are evenly spaced from its top to its bottom.
pub fn wash(pen: Pen, frame: Frame, colors: [Str]) {
  gradient = pen.create_linear_gradient(0, frame.top, 0, frame.bottom)
  for index, color in colors {
    gradient.add_color_stop(F64(index) / F64(colors.size - 1), color)
  }

  pen.fill_style = gradient
  pen.fill_rect(frame.left, frame.top, frame.width(), frame.height())
}

// A round pool of light that fades to nothing at its edge.
pub fn glow(pen: Pen, center: Vector, radius: F64, color: Color, alpha: F64) {
  gradient = pen.create_radial_gradient(center.x, center.y, 0, center.x, center.y, radius)
  gradient.add_color_stop(0, color.css(alpha))
  gradient.add_color_stop(0.5, color.css(alpha * 0.45))
  gradient.add_color_stop(1, color.css(0.0))
  pen.fill_style = gradient
  circle(pen, center, radius)
  pen.fill()
}

// Browsers round very small fonts badly, so this writes at a large size and scales that down.
pub fn write(pen: Pen, text: Str, center: Vector, size: F64, color: Str) {
  pen.save()
  pen.translate(center.x, center.y)
  pen.scale(size / 40.0, size / 40.0)
  pen.font = "bold 40px Cambria, 'Times New Roman', serif"
  pen.text_align = :center
  pen.fill_style = color
  pen.fill_text(text, 0, 13)
  pen.restore()
}
