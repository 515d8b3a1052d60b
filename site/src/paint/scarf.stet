// The animal is invisible, but its scarf isn't. The faster it goes, the further that streams out.
import browser
import math { pi }
import ../rules/noise { ease }
import ../rules/path { Pose }
import ../rules/playback { settling_ms }
import ../rules/trail { Trail }
import ../rules/vector { Vector }
import ./canvas { Pen, add_disc, add_line }
import ./color { toward_sun }

const wool = "#e2483d"
const dark_wool = "#b32c2b"
const collar_radius = 10.0
const tail_width = 8.5
const tail_segments = 14

// It appears as the hand comes down, which is before the animal sets out.
pub fn paint_scarf(pen: Pen, trail: Trail, time: F64, hand_lead_ms: F64) {
  neck = trail.path.pose_at(trail.distance_at(time))
  tails = [tail(trail, time, -1.0), tail(trail, time, 1.0)]

  pen.save()
  fade_in = ease((time + hand_lead_ms) / 150.0)
  pen.global_alpha = fade_in * ease((trail.duration() + settling_ms - time) / 400.0)
  pen.line_join = :round
  pen.line_width = tail_width
  pen.stroke_style = "rgb(70 100 175 / 0.16)"
  pen.begin_path()
  add_collar(pen, Pose { ..neck, at: neck.at - toward_sun * 20.0 })
  for points in tails {
    add_tail(pen, points.map(point => point - toward_sun * 20.0))
  }

  pen.stroke()

  for i, points in tails {
    paint_tail(pen, points, if i == 0 { dark_wool } else { wool })
  }

  paint_collar(pen, neck)
  pen.restore()
}

// A tail follows the route that the animal has taken, with a wave running down it.
fn tail(trail: Trail, time: F64, side: F64) -> List<Vector> {
  haste = recent_haste(trail, time)
  length = (32.0 + 50.0 * haste) * (1.0 + 0.14 * side)
  start = trail.distance_at(time) - collar_radius
  List.filled_by(tail_segments + 1, i => {
    part = F64(i) / F64(tail_segments)
    pose = trail.path.pose_at(start - part * length)
    wave = (part * 6.0 - start / 28.0 - time / 260.0 + side).sin() * (2.0 + 6.0 * haste)
    pose.at + Vector.along(pose.heading).turned_right() * (part * (wave + side * 9.0))
  })
}

// From 0 at a standstill to 1 at a gallop. It looks back a little, so the scarf doesn't jerk.
fn recent_haste(trail: Trail, time: F64) -> F64 {
  min((trail.distance_at(time) - trail.distance_at(time - 300.0)) / 240.0, 1.0)
}

fn add_collar(pen: Pen, neck: Pose) {
  knot = neck.at - Vector.along(neck.heading) * collar_radius
  pen.move_to(knot.x, knot.y)
  pen.ellipse(neck.at.x, neck.at.y, collar_radius, collar_radius * 1.15, neck.heading, -pi, pi)
}

fn add_tail(pen: Pen, points: [Vector]) {
  for i, point in points {
    if i == 0 { pen.move_to(point.x, point.y) } else { pen.line_to(point.x, point.y) }
  }
}

fn paint_collar(pen: Pen, neck: Pose) {
  for (color, width) in [(dark_wool, 7.0), (wool, 4.0)] {
    pen.begin_path()
    add_collar(pen, neck)
    add_disc(pen, neck.at - Vector.along(neck.heading) * (collar_radius + 1.0), 2.5)
    stroke(pen, color, width)
  }
}

// A tail ends in two pale stripes and a fringe.
fn paint_tail(pen: Pen, points: [Vector], color: Str) {
  pen.begin_path()
  add_tail(pen, points)
  stroke(pen, color, tail_width)

  pen.begin_path()
  for i in [tail_segments - 4, tail_segments - 2] { add_line(pen, points[i], points[i + 1]) }
  stroke(pen, "#ffe9d6", tail_width)

  tip = points[tail_segments]
  outward = Vector.along((tip - points[tail_segments - 1]).angle())
  pen.begin_path()
  for across in [-3.4, -1.1, 1.1, 3.4] {
    root = tip + outward.turned_right() * across
    add_line(pen, root, root + outward * 5.0 + outward.turned_right() * (across * 0.3))
  }

  stroke(pen, color, 1.3)
}

fn stroke(pen: Pen, color: Str, width: F64) {
  pen.stroke_style = color
  pen.line_width = width
  pen.stroke()
}
