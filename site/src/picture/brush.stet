// Strokes that the rest of the picture is made of.
import browser
import math { tau }
import ../rules/plane { Vec, origin }
import ./colors

pub type Pen = CanvasRenderingContext2D

pub fn circle(pen: Pen, radius: F64, center: Vec = origin) {
  pen.begin_path()
  pen.arc(center.x, center.y, radius, 0, tau)
}

pub fn disk(pen: Pen, radius: F64, color: Str, center: Vec = origin) {
  circle(pen, radius, center: center)
  pen.fill_style = color
  pen.fill()
}

pub fn ring(pen: Pen, radius: F64, width: F64, color: Str, center: Vec = origin) {
  circle(pen, radius, center: center)
  stroke(pen, width, color)
}

pub fn stroke(pen: Pen, width: F64, color: Str) {
  pen.line_width = width
  pen.stroke_style = color
  pen.stroke()
}

// A disk that fades out toward its edge, as a shadow or a glow does.
pub fn haze(pen: Pen, radius: F64, color: Str, center: Vec = origin, core: F64 = 0.4) {
  fade = pen.create_radial_gradient(center.x, center.y, radius * core, center.x, center.y, radius)
  fade.add_color_stop(0, color)
  fade.add_color_stop(1, "transparent")
  circle(pen, radius, center: center)
  pen.fill_style = fade
  pen.fill()
}

// Fills the path as the side of something round, which is lit from the left.
pub fn fill_rounded(pen: Pen, half_width: F64, light: Str, dark: Str) {
  shading = pen.create_linear_gradient(-half_width, 0, half_width, 0)
  shading.add_color_stop(0, dark)
  shading.add_color_stop(0.28, light)
  shading.add_color_stop(1, dark)
  pen.fill_style = shading
  pen.fill()
}

// A canvas that isn't on the page, for paint that's kept from frame to frame.
pub fn new_sheet(size: Int) -> Pen {
  sheet = document.create_element("canvas")
  sheet.width = size
  sheet.height = size
  pen = sheet.get_context("2d") else panic("a new canvas always has a 2D pen")
  pen.line_join = :round

  // `is_lost` depends on this, so change a sheet's cap only between `save` and `restore`.
  pen.line_cap = :round
  pen
}

// When the browser resets its graphics, a sheet loses its paint, and its pen loses its settings. So
// a cap that's no longer the round one from `new_sheet` means that the paint has gone.
pub fn is_lost(sheet: Pen) -> Bool { sheet.line_cap != :round }

// Gives a canvas as many pixels as it covers on the screen, and wipes it. Returns its size.
pub fn wipe(pen: Pen) -> (F64, F64) {
  canvas = pen.canvas
  density = min(window.device_pixel_ratio, 2.0)
  width = (F64(canvas.client_width) * density).round().to_int_clamped(1, 8192)
  height = (F64(canvas.client_height) * density).round().to_int_clamped(1, 8192)
  if canvas.width != width or canvas.height != height {
    canvas.width = width
    canvas.height = height
  }

  pen.reset_transform()
  pen.clear_rect(0, 0, width, height)
  pen.line_cap = :round
  pen.line_join = :round
  (F64(width), F64(height))
}

pub fn write(pen: Pen, text: Str, size: F64, center: Vec) {
  pen.font = "600 {size}px system-ui, sans-serif"
  pen.text_align = :center
  pen.text_baseline = :middle
  pen.fill_style = colors.chalk
  pen.fill_text(text, center.x, center.y)
}
