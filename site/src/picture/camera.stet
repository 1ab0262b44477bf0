// Where things in the room appear on the canvas, which looks down on them from the potter's seat.
import browser
import ../rules/plane { Vec, vec }

// Looking down at a slant shortens both depth and height.
pub const depth_scale = 0.8
const height_scale = 0.6

// The part of the room that always fits, in meters.
const view_width = 0.94
const view_height = 0.8

// `center` is the pixel that the wheel's axis is at, and `scale` is the pixels in a meter.
pub data Camera { center: Vec, scale: F64 }

pub fn Camera.fitting(width: F64, height: F64) -> Camera {
  scale = min(width / view_width, height / view_height)
  Camera { center: vec(width / 2.0, height / 2.0 - 0.02 * scale), scale }
}

pub fn Camera.pixel_of(self, position: Vec, height: F64 = 0.0) -> Vec {
  @center + vec(position.x, -(position.y * depth_scale + height * height_scale)) * @scale
}

// The point at this height that appears at a pixel.
pub fn Camera.position_at(self, pixel: Vec, height: F64 = 0.0) -> Vec {
  offset = (pixel - @center) / @scale
  vec(offset.x, (-offset.y - height * height_scale) / depth_scale)
}

// Has the pen draw in meters on a level surface, with its origin at `position`.
pub fn Camera.lay_flat(self, pen: CanvasRenderingContext2D, position: Vec, height: F64 = 0.0) {
  at = @pixel_of(position, height: height)
  pen.set_transform(@scale, 0, 0, -@scale * depth_scale, at.x, at.y)
}

// Has the pen draw upright, facing the player, in millimeters with y downward.
pub fn Camera.face(self, pen: CanvasRenderingContext2D, position: Vec, height: F64 = 0.0) {
  at = @pixel_of(position, height: height)
  pen.set_transform(@scale / 1000.0, 0, 0, @scale / 1000.0, at.x, at.y)
}

// How far down the picture a drop of this many meters goes, in the millimeters that `face` uses.
pub fn drop_of(meters: F64) -> F64 { meters * height_scale * 1000.0 }
