// The cups, and the marbles that lie in them.
import browser
import math { pi }
import ../rules/cups { Cup, Cups, mouth_radius, outer_radius }
import ../rules/falling { cup_bottom_height, cup_rim_height, floor_height }
import ../rules/goal
import ../rules/plane { Vec, toward, vec }
import ../rules/round { Round }
import ./brush { Pen }
import ./camera { Camera, depth_scale, drop_of }
import ./colors { Glaze, glaze_of }
import ./glass

const rim_width = 2.0 * (outer_radius - mouth_radius)

// A cup's foot is this share of its rim's width.
const foot_share = 0.76

pub fn draw_cup(pen: Pen, lens: Camera, playing: Round, number: Size) {
  cup = playing.studio.cups.all[number]
  glaze = glaze_of(number)
  is_filled = goal.filler(playing, number) is not none

  lens.lay_flat(pen, cup.center, height: floor_height)
  brush.haze(pen, mouth_radius * 1.3, "rgb(0 0 0 / 0.6)", center: vec(0.012, -0.002))
  if is_filled {
    brush.haze(pen, mouth_radius * 2.1, "rgb(255 200 110 / 0.4)")
  }

  draw_body(pen, lens, cup, glaze)

  lens.lay_flat(pen, cup.center, height: cup_rim_height)
  brush.circle(pen, mouth_radius)
  pen.save()
  pen.clip()
  draw_inside(pen, lens, cup, glaze)
  for rolled in playing.marbles {
    if rolled.stage == :in_cup(number) { glass.draw(pen, lens, rolled) }
  }

  pen.restore()
  brush.ring(pen, mouth_radius, rim_width, if is_filled { colors.gold } else { glaze.light })
}

fn draw_body(pen: Pen, lens: Camera, cup: Cup, glaze: Glaze) {
  lens.face(pen, cup.center, height: cup_rim_height)
  lip = outer_radius * 1000.0
  foot = lip * foot_share
  depth = drop_of(cup_rim_height - floor_height)
  pen.begin_path()
  pen.move_to(lip, 0)
  pen.quadratic_curve_to(lip, depth * 0.6, foot * 0.9, depth + foot * depth_scale * 0.44)
  pen.ellipse(0, depth, foot, foot * depth_scale, 0, 0.45, pi - 0.45)
  pen.quadratic_curve_to(-lip, depth * 0.6, -lip, 0)
  brush.fill_rounded(pen, lip, glaze.light, glaze.dark)
}

fn draw_inside(pen: Pen, lens: Camera, cup: Cup, glaze: Glaze) {
  brush.disk(pen, mouth_radius, glaze.dark)
  pen.global_alpha = 0.5
  brush.haze(pen, mouth_radius * 0.9, glaze.light, center: vec(0.022, 0.02), core: 0.0)
  pen.global_alpha = 1
  lens.lay_flat(pen, cup.center, height: cup_bottom_height)
  brush.haze(pen, mouth_radius * 0.75, "rgb(0 0 0 / 0.45)")
}

// Just the rim of a cup, which mustn't be taken for one that's standing there.
pub fn draw_dashed(pen: Pen, lens: Camera, cup: Cup, number: Size) {
  lens.lay_flat(pen, cup.center, height: cup_rim_height)
  pen.set_line_dash([0.012, 0.0123])
  brush.ring(pen, mouth_radius, rim_width, glaze_of(number).light)
  pen.set_line_dash([])
}

// The cup that's drawn at a pixel, or the nearer of two.
pub fn cup_at(lens: Camera, standing: Cups, pixel: Vec) -> Size? {
  List
    .filled_by(standing.all.size, i => i)
    .filter(i => is_on_cup(lens, standing.all[i], pixel))
    .min_by(i => standing.all[i].center.y)
}

// A cup's outline is that of a stack of disks, from its rim down to its foot.
fn is_on_cup(lens: Camera, cup: Cup, pixel: Vec) -> Bool {
  [0.0, 0.25, 0.5, 0.75, 1.0].any(depth => {
    point =
      lens.position_at(pixel, height: cup_rim_height + (floor_height - cup_rim_height) * depth)
    (point - cup.center).length() <= outer_radius * (1.0 - (1.0 - foot_share) * depth * depth)
  })
}

// An empty cup says how many loops it asks for.
pub fn draw_label(pen: Pen, lens: Camera, playing: Round, number: Size) {
  cup = playing.studio.cups.all[number]
  if cup.loops == 0 or goal.filler(playing, number) is not none { return }

  // The wheel overhangs the cups on the far side, so their labels stand further out.
  lens.face(
    pen,
    cup.center + vec(0.0, max(0.0, toward(cup.bearing).y) * 0.014),
    height: cup_rim_height,
  )
  brush.write(pen, "{cup.loops}", 32.0, vec(0.0, -8.0))
  brush.write(pen, if cup.loops == 1 { "loop" } else { "loops" }, 18.0, vec(0.0, 15.0))
}
