// The clay on the wheel, as it looks to someone who turns with it.
import browser
import math { tau }
import random
import ../rules/clay { Clay, smear_half_width }
import ../rules/friction { Contact }
import ../rules/marble { Marble }
import ../rules/mark { Mark }
import ../rules/plane { at_angle }
import ../rules/wheel { radius }
import ./brush { Pen }
import ./colors { Glass, glass_of }

// Tracks only grow, so each frame adds their new marks to a sheet that's kept.
pub type Slab {
  ground: Pen,
  tracks: Pen,
  edition: Int = 0,

  // For each marble, how many of its marks are on the sheet.
  painted: List<Size> = [],
}

// `size` is in pixels. Fine lines break up if a slab is drawn at less than half of that.
pub fn Slab.new(size: Int) -> Slab {
  ground = clay_sheet(size)
  paint_ground(ground)
  Slab { ground, tracks: clay_sheet(size) }
}

pub fn Slab.size(self) -> Int { @ground.canvas.width }

pub fn Slab.is_lost(self) -> Bool { brush.is_lost(@ground) or brush.is_lost(@tracks) }

// The sheet is wiped whenever `edition` changes, as it has to for a new round or another replay.
pub fn Slab.catch_up(edit self, edition: Int, marbles: [Marble]) {
  if @is_lost() { self = Slab(@size()) }
  if edition != @edition {
    @edition = edition
    @painted.clear()
    @tracks.clear_rect(-radius, -radius, 2.0 * radius, 2.0 * radius)
  }

  for i, rolled in marbles {
    if i == @painted.size { @painted.push(0) }

    // Going back a mark joins the new piece to the old.
    paint_track(@tracks, rolled.track[max(0, @painted[i] - 1)..], glass_of(i))
    @painted[i] = rolled.track.size
  }
}

pub type SavedTracks { sheet: Pen, painted: List<Size> }

pub fn SavedTracks.is_lost(self) -> Bool { brush.is_lost(@sheet) }

pub fn Slab.save_tracks(self) -> SavedTracks {
  sheet = brush.new_sheet(@size())
  sheet.draw_image(@tracks.canvas, 0, 0)
  SavedTracks { sheet, painted: @painted }
}

pub fn Slab.restore_tracks(edit self, saved: SavedTracks) {
  @tracks.clear_rect(-radius, -radius, 2.0 * radius, 2.0 * radius)
  @tracks.draw_image(saved.sheet.canvas, -radius, -radius, 2.0 * radius, 2.0 * radius)
  @painted = saved.painted
}

// A rolling marble cuts a fine line, and a slipping one leaves a broad smudge. The pen has to be
// drawing in meters on the clay.
pub fn paint_track(pen: Pen, marks: [Mark], tint: Glass) {
  if marks.size < 2 { return }
  pen.save()
  trace_marks(pen, marks, :rolling)
  brush.stroke(pen, 0.0022, tint.slip)

  pen.global_alpha = 0.45
  pen.line_cap = :butt
  trace_marks(pen, marks, :slipping)
  brush.stroke(pen, 0.008, tint.slip)
  pen.restore()
}

fn trace_marks(pen: Pen, marks: [Mark], contact: Contact) {
  pen.begin_path()
  for i, mark in marks {
    if i > 0 and mark.contact == contact {
      pen.line_to(mark.on_clay.x, mark.on_clay.y)
    } else {
      pen.move_to(mark.on_clay.x, mark.on_clay.y)
    }
  }
}

// A sheet that just covers the wheel, with a pen that draws in meters from the axis.
fn clay_sheet(size: Int) -> Pen {
  pen = brush.new_sheet(size)
  half = F64(size) / 2.0
  pen.set_transform(half / radius, 0, 0, half / radius, half, half)
  pen
}

// The potter's fingers have left ridges, and there's grit. Both make the turning easy to see.
fn paint_ground(pen: Pen) {
  var rng = random.new(7)
  brush.disk(pen, radius, "#a9603c")
  for i in 0..260 {
    from = rng.float() * tau
    pen.begin_path()
    pen.arc(0, 0, 0.004 + rng.float() * 0.29, from, from + 0.6 + rng.float() * 3.0)
    shade = if i % 2 == 0 { "rgb(255 205 165 / 0.06)" } else { "rgb(70 25 10 / 0.06)" }
    brush.stroke(pen, 0.001 + rng.float() * 0.007, shade)
  }

  for i in 0..500 {
    speck = at_angle(rng.float() * tau) * (rng.float().sqrt() * 0.295)
    shade = if i % 3 == 0 { "rgb(255 225 195 / 0.3)" } else { "rgb(55 22 10 / 0.3)" }
    brush.disk(pen, 0.0004 + rng.float() * 0.0007, shade, center: speck)
  }
}

// The pen has to be drawing in meters on the clay.
pub fn Slab.draw(self, pen: Pen, surface: Clay) {
  pen.draw_image(@ground.canvas, -radius, -radius, 2.0 * radius, 2.0 * radius)
  draw_smears(pen, surface)
  pen.draw_image(@tracks.canvas, -radius, -radius, 2.0 * radius, 2.0 * radius)
}

fn draw_smears(pen: Pen, surface: Clay) {
  trace_smears(pen, surface, 0.0)
  brush.stroke(pen, 2.0 * smear_half_width, "#5f3a2c")
  for (offset, width, gleam) in [
    (-0.013, 0.002, 0.16), (-0.002, 0.008, 0.1), (0.011, 0.003, 0.24),
  ] {
    trace_smears(pen, surface, offset)
    brush.stroke(pen, width, "rgb(215 230 240 / {gleam})")
  }
}

pub fn trace_smears(pen: Pen, surface: Clay, offset: F64) {
  pen.begin_path()
  for smear in surface.smears {
    distance = max(0.0001, smear.radius + offset)
    start = at_angle(smear.from) * distance

    // A browser may skip a stroke that has no length, such as a dab's, so each starts a hair aside.
    pen.move_to(start.x + 0.0001, start.y)
    pen.arc(0, 0, distance, smear.from, smear.from + smear.sweep)
  }
}
