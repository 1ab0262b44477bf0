// What the wheel is covered in: firm clay, with smears of wet clay on it.
import math { tau }
import ./plane { Vec, angle_of, at_angle }

// `grip` is the coefficient of friction. `drag` is the share of its speed over the clay that a
// marble loses each second, as it sinks in a little.
pub table Surface | grip: F64 | drag: F64 {
  firm            | 0.5       | 0.022
  wet             | 0.012     | 0.09
}

pub const smear_half_width = 0.022

// The sponge is held still while the clay turns under it, so a smear is an arc about the axis. It
// runs counterclockwise from the angle `from` for `sweep` radians, and has round ends.
pub data Smear { radius: F64, from: F64, sweep: F64 }

pub data Clay { smears: List<Smear> = [] }

pub fn Smear.covers(self, on_clay: Vec) -> Bool {
  if (on_clay.length() - @radius).abs() > smear_half_width { return false }
  if (angle_of(on_clay) - @from).floor_mod(tau) <= @sweep { return true }
  [@from, @from + @sweep].any(
    end => (on_clay - at_angle(end) * @radius).length() <= smear_half_width
  )
}

pub fn Clay.surface_at(self, on_clay: Vec) -> Surface {
  claim (result == :wet) == (any smear in @smears { smear.covers(on_clay) })

  if @smears.any(smear => smear.covers(on_clay)) { :wet } else { :firm }
}
