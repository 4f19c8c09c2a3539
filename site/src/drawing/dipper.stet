// A white-throated dipper, from the side. It's drawn facing right, with its feet at the origin.
import browser
import math { pi }
import ./pen { Pen, fill, fraction, line, noise, oval, stroke, trace, trace_blob }

pub type Gait = standing | singing | walking | swimming

// `facing` is 1 for right and -1 for left, and `tilt` tips the bill down.
pub data Pose { x: F64, y: F64, facing: F64 = 1.0, tilt: F64 = 0.0, gait: Gait = :standing }

const plumage = "#38363c"
const leg_color = "#54402f"

pub fn draw_dipper(pen: Pen, pose: Pose, seconds: F64) {
  pen.save()
  pen.translate(pose.x, pose.y)
  if pose.gait == :singing { draw_song(pen, pose.facing, seconds) }
  pen.scale(pose.facing, 1.0)
  draw_bubbles(pen, -pose.y, seconds)
  pen.scale(0.85, 0.85)
  pen.rotate(pose.tilt)
  draw_legs(pen, pose.gait, seconds)
  pen.translate(0.0, dip(pose.gait, seconds))
  draw_body(pen)
  draw_face(pen, pose.gait, seconds)
  draw_wing(pen, pose.gait, seconds)
  pen.restore()
}

// The bird is named for this: it curtsies whenever it stands still.
fn dip(gait: Gait, seconds: F64) -> F64 {
  if gait is :walking | :swimming { return (seconds * 22.0).sin() * 0.7 }
  if fraction(seconds / 2.0) < 0.5 { 2.2 - 2.2 * (seconds * 4.0 * pi).cos() } else { 0.0 }
}

fn draw_legs(pen: Pen, gait: Gait, seconds: F64) {
  for side in [-1.0, 1.0] {
    (x, y) = match gait {
      :standing | :singing => (side * 3.5, 0.0)
      :walking =>
        (side * 7.0 * (seconds * 11.0).sin(), min(-side * 4.0 * (seconds * 11.0).cos(), 0.0))
      :swimming => (side * 2.0 - 12.0, -4.0)
    }

    line(pen, leg_color, 1.8, [(side * 2.0, -14.0), (x / 2.0 - 3.0, -8.0), (x, y)])
    line(pen, leg_color, 1.6, [(x - 3.0, y), (x + 5.0, y)])
  }
}

const silhouette: List<(F64, F64)> = [
  (28.0, -40.0), (20.0, -49.0), (8.0, -48.0), (3.0, -39.0), (-12.0, -37.0), (-20.0, -32.0),
  (-31.0, -45.0), (-35.0, -39.0), (-22.0, -21.0), (-11.0, -9.0), (10.0, -8.0), (25.0, -21.0),
  (24.0, -34.0),
]

fn draw_body(pen: Pen) {
  trace_blob(pen, silhouette)
  stroke(pen, "#ffffff99", 2.0)
  fill(pen, plumage)
  pen.save()
  pen.clip()
  oval(pen, "#6a4530", 16.0, -42.0, 14.0, 11.0)
  oval(pen, "#9a5228", 13.0, -16.0, 15.0, 10.0)
  oval(pen, "#fffdf6", 22.0, -27.0, 12.5, 10.5)
  pen.restore()
}

fn draw_face(pen: Pen, gait: Gait, seconds: F64) {
  gape = if gait == :singing { 1.6 + 1.2 * (seconds * 14.0).sin() } else { 0.0 }
  for side in [-1.0, 1.0] {
    trace(pen, [
      (25.0, -39.5 + side * 2.0),
      (34.0, -40.0 + side * gape),
      (25.0, -39.5 - side * 0.4),
    ])
    fill(pen, "#24201e")
  }

  // A dipper's eyelids are white, and flash when it blinks.
  is_blinking = fraction(seconds / 3.1) > 0.94
  oval(pen, "#f3ead8", 19.0, -41.7, 2.4, 2.4)
  if is_blinking { return }
  oval(pen, "#14100e", 19.0, -41.5, 2.0, 2.0)
  oval(pen, "#ffffff", 19.7, -42.2, 0.6, 0.6)
}

// Under water, it rows with its wings.
fn draw_wing(pen: Pen, gait: Gait, seconds: F64) {
  pen.translate(6.0, -30.0)
  pen.rotate(if gait == :swimming { 0.45 + 0.6 * (seconds * 17.0).sin() } else { -0.1 })
  trace_blob(pen, [(4.0, -4.0), (-10.0, -6.0), (-34.0, 4.0), (-12.0, 12.0), (2.0, 8.0)])
  fill(pen, "#52515a")
  for feather in [0.0, 3.0, 6.0] {
    line(pen, plumage, 0.9, [(-7.0, feather), (-23.0 + feather, 2.5 + feather * 0.8)])
  }
}

fn draw_bubbles(pen: Pen, surface: F64, seconds: F64) {
  for bubble in 0..9 {
    age = fraction(seconds * 0.6 + F64(bubble) / 9.0)
    y = -42.0 - age * 110.0
    if y < surface + 4.0 { continue }
    size = 1.2 + 2.2 * noise(bubble, 0) + age
    oval(pen, "#ffffff44", 22.0 - age * 80.0 + 9.0 * noise(bubble, 1), y, size, size)
    stroke(pen, "#ffffffbb", 0.7)
  }
}

fn draw_song(pen: Pen, facing: F64, seconds: F64) {
  for note in 0..4 {
    age = fraction(seconds * 0.4 + F64(note) / 4.0)
    x = facing * (42.0 + age * 70.0)
    y = -42.0 - age * 40.0 + 6.0 * (age * 9.0).sin()
    color = "rgb(23 48 58 / {(age * pi).sin()})"
    oval(pen, color, x, y, 3.6, 2.6, turn: -0.4)
    line(pen, color, 1.3, [(x + 3.0, y), (x + 3.0, y - 12.0), (x + 7.5, y - 8.0)])
  }
}
