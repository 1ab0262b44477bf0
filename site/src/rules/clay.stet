// What the wheel is covered in: firm clay, with smears of wet clay on it.
import math { tau }
import ./plane { Vec, angle_of, at_angle }
import ./wheel

// `grip` is the coefficient of friction. `drag` is the share of its speed over the clay that a
// marble loses each second, as it sinks in a little.
pub table Surface | grip: F64 | drag: F64 {
  firm            | 0.5       | 0.022
  wet             | 0.012     | 0.09
}

pub const smear_half_width = 0.022

// Once the clay holds this many, the sponge wets nothing more.
const most_smears = 150

// The fastest clay moves less than this under the sponge in a tick, so its smear is unbroken.
const longest_stroke = 0.03

// The sponge is held still while the clay turns under it, so a smear is an arc about the axis. It
// runs counterclockwise from the angle `from` for `sweep` radians, and has round ends.
pub data Smear { radius: F64, from: F64, sweep: F64 }

pub data Clay { smears: List<Smear> = [] }

pub fn Smear.covers(self, on_clay: Vec) -> Bool {
  if (on_clay.length() - @radius).abs() > smear_half_width { return false }
  if (angle_of(on_clay) - @from).floor_mod(tau) <= @sweep { return true }
  [@from, @from + @sweep].any(
    end => (on_clay - at_angle(end) * @radius).length() <= smear_half_width
  )
}

// Every smear is still there, and its arc takes in all that it did.
pub spec fn stays_wet(before: Clay, after: Clay) -> Bool {
  after.smears.size >= before.smears.size
    and every i, smear in before.smears { has_only_grown(smear, after.smears[i]) }
}

// An arc grows at its end, or else its start moves back and its end stays where it was.
spec fn has_only_grown(before: Smear, after: Smear) -> Bool {
  moved_back = tau - (after.from - before.from).floor_mod(tau)
  identical(after, before)
    or (identical(after, Smear { ..before, sweep: after.sweep }) and after.sweep >= before.sweep)
    or identical(after, Smear { ..before, from: after.from, sweep: before.sweep + moved_back })
}

pub fn Clay.is_sponge_dry(self) -> Bool { @smears.size >= most_smears }

// Presses the sponge on the clay. That lengthens a smear if it's at the end of one.
pub fn Clay.wet(edit self, on_clay: Vec) {
  claim stays_wet(old self, self)
  claim if old @smears.size >= 150 { identical(self, old self) }

  distance = on_clay.length()
  if distance > wheel.radius or @is_sponge_dry() { return }
  dab = Smear {
    radius: min(distance, wheel.radius - smear_half_width),
    from: angle_of(on_clay),
    sweep: 0.0,
  }

  for edit smear in @smears {
    if smear.joined_to(dab) is some(joined) and joined.covers(on_clay) {
      smear = joined
      return
    }
  }

  @smears.push(dab)
}

fn Smear.joined_to(self, dab: Smear) -> Smear? {
  if (dab.radius - @radius).abs() > 0.006 { return none }
  along = (dab.from - @from).floor_mod(tau)
  (ahead, behind) = (along - @sweep, tau - along)
  if ahead <= 0.0 { return self }
  if min(ahead, behind) * @radius > longest_stroke { return none }
  if ahead <= behind {
    Smear { ..self, sweep: along }
  } else {
    Smear { ..self, from: dab.from, sweep: @sweep + behind }
  }
}

pub fn Clay.surface_at(self, on_clay: Vec) -> Surface {
  claim (result == :wet) == (any smear in @smears { smear.covers(on_clay) })

  if @smears.any(smear => smear.covers(on_clay)) { :wet } else { :firm }
}
