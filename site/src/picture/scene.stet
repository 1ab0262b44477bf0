// The whole room, painted from the floor upward.
import browser
import ../rules/clay
import ../rules/falling { floor_height }
import ../rules/marble { Marble }
import ../rules/plane { Vec, origin }
import ../rules/ramp { Ramp }
import ../rules/replay { Replay }
import ../rules/round { Round }
import ../rules/wheel
import ./brush { Pen }
import ./camera { Camera }
import ./chute
import ./colors { Glass, glass_of }
import ./glass
import ./level
import ./paths
import ./pottery
import ./slab { Slab }
import ./turntable

// `ghost` is the forecast for the next marble, whose shot has the ramp's settings. `sponge` is a
// place to mark, where the sponge would be pressed.
pub fn draw(pen: Pen, playing: Round, ghost: Marble, face: Slab, sponge: Vec?) {
  (width, height) = brush.wipe(pen)
  lens = Camera.fitting(width, height)

  // The ramp holds still until the marble that's on it has left.
  shown = if playing.marbles.last() is some(latest) and latest.stage == :on_ramp {
    latest.shot.ramp
  } else {
    ghost.shot.ramp
  }

  draw_wheel(pen, lens, playing, face)
  draw_on_clay(pen, lens, playing, shown, playing.marbles.size - 1)
  if playing.can_release() { paths.draw_guide(pen, lens, ghost, playing) }
  in_knob: Glass? = if playing.can_release() { glass_of(playing.marbles.size) } else { none }
  draw_above_clay(pen, lens, playing, shown, in_knob)
  if sponge is some(spot) {
    lens.lay_flat(pen, spot)
    brush.ring(pen, clay.smear_half_width, 0.003, colors.chalk)
  }
}

// A moment of a marble's roll, with that marble's ramp and path. `what_if` is the marble whose line
// is drawn over them, and is judged by the cups of the round as it is `now`.
pub fn draw_replay(pen: Pen, replay: Replay, face: Slab, what_if: read Marble?, now: Round) {
  (width, height) = brush.wipe(pen)
  lens = Camera.fitting(width, height)
  then = replay.shown
  shown = then.marbles[replay.number].shot.ramp
  draw_wheel(pen, lens, then, face)
  draw_on_clay(pen, lens, then, shown, replay.number)
  if what_if is some(ghost) {
    for i, cup in now.studio.cups.all {
      if cup != then.studio.cups.all[i] { pottery.draw_dashed(pen, lens, cup, i) }
    }

    paths.draw_guide(pen, lens, ghost, now, is_over_path: true)
    if ghost.shot.ramp != shown { chute.draw_faintly(pen, lens, ghost.shot.ramp) }
  }

  // A later marble that was sent from elsewhere would otherwise run down thin air.
  for rolled in then.marbles {
    if rolled.stage == :on_ramp and rolled.shot.ramp != shown {
      chute.draw_faintly(pen, lens, rolled.shot.ramp)
    }
  }

  draw_above_clay(pen, lens, then, shown, none)
}

fn draw_wheel(pen: Pen, lens: Camera, playing: Round, face: Slab) {
  turntable.draw_base(pen, lens)
  level.draw(pen, lens, playing.studio.tilt)
  draw_floor(pen, lens, playing)
  turntable.draw_head(pen, lens, playing.studio.wheel, playing.studio.clay, face)
}

type Standing = cup(Size) | marble(Size)

// The cups and the marbles that missed them, from the furthest to the nearest.
fn draw_floor(pen: Pen, lens: Camera, playing: Round) {
  var things = List<(F64, Standing)>()
  for i, cup in playing.studio.cups.all { things.push((-cup.center.y, :cup(i))) }
  for i, rolled in playing.marbles {
    if rolled.stage == :on_floor { things.push((-rolled.ball.position.y, :marble(i))) }
  }

  things.sort_with((a, b) => a.0 < b.0)
  for (_, thing) in things {
    match thing {
      :cup(i) => {
        pottery.draw_cup(pen, lens, playing, i)
        pottery.draw_label(pen, lens, playing, i)
      }
      :marble(i) => {
        glass.draw_shadow(pen, lens, playing.marbles[i], floor_height)
        glass.draw(pen, lens, playing.marbles[i])
      }
    }
  }
}

// Shadows and paths stop at the wheel's edge.
fn draw_on_clay(pen: Pen, lens: Camera, playing: Round, shown: Ramp, featured: Int) {
  pen.save()
  lens.lay_flat(pen, origin)
  brush.circle(pen, wheel.radius)
  pen.clip()
  chute.draw_shadow(pen, lens, shown)
  paths.draw_paths(pen, lens, playing.marbles, featured)
  for rolled in playing.marbles {
    if not rolled.stage.is_end() { glass.draw_shadow(pen, lens, rolled, 0.0) }
  }

  pen.restore()
}

fn draw_above_clay(pen: Pen, lens: Camera, playing: Round, shown: Ramp, in_knob: Glass?) {
  for rolled in playing.marbles {
    if rolled.stage is :on_wheel | :in_air(_) { glass.draw(pen, lens, rolled) }
  }

  chute.draw(pen, lens, shown)
  chute.draw_knob(pen, lens, shown, in_knob)
  for rolled in playing.marbles { glass.draw_loop_count(pen, lens, rolled) }

  // A marble that waits mustn't be hidden by the badge of the one that's in its way.
  for rolled in playing.marbles {
    if rolled.stage == :on_ramp { glass.draw(pen, lens, rolled) }
  }
}
