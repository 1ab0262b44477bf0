// How far a point is from a shape that's made of straight pieces.
import math { pi }
import ../rules/plane { Vec }

pub fn distance_to_line(line: [Vec], point: Vec) -> F64 {
  var nearest = (point - line[0]).length()
  for i in 1..line.size {
    (step, offset) = (line[i] - line[i - 1], point - line[i - 1])
    share = (offset.dot(step) / step.length_squared()).clamp(0.0, 1.0)
    nearest = min(nearest, (offset - step * share).length())
  }

  nearest
}

// The outline has to end where it began. It goes once round any point that's inside it.
pub fn distance_to_area(outline: [Vec], point: Vec) -> F64 {
  var turned = 0.0
  for i in 1..outline.size {
    turned += plane.angle_between(outline[i - 1] - point, outline[i] - point)
  }

  if turned.abs() > pi { 0.0 } else { distance_to_line(outline, point) }
}
