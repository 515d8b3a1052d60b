// What the hand did. A route is all that's kept of a trail, since its prints follow from it.
import json { Json }
import ./camera { Camera }
import ./gaits { Animal, Gait }
import ./stepper { hold_ticks, tick_ms }
import ./vector { Vector }

// One stroke can last two minutes.
pub const max_ticks = 120_000 / tick_ms

// This is far beyond the edge of any screen. The middle of the snow is at 0.
const max_coordinate = 20_000

// The hand can tremble by this many units without moving the animal.
const slack = 5.0

// A hand that has just stopped has used up its slack, so the least creep would keep the animal from
// shuffling. It gets this much once it has been too slow for a walk for 0.3 seconds.
const resting_slack = 12.0

// The animal has stopped shuffling well before a pause is this long, so the rest isn't recorded.
const longest_pause_ticks = 150

// A hand that hasn't been heard from for this long is taken to be still.
pub const patience_ms = 80.0

// A stroke that's briefer than this is over before any speed has been sustained.
const flick_ms = F64(hold_ticks * tick_ms)

pub type Coordinate = Int where -max_coordinate <= it <= max_coordinate
pub type Point = (Coordinate, Coordinate)

// A camera, and the tick from which a stroke was drawn in front of it. It's a tuple because a
// stored route can't have braces inside it (field.stet), so read it with `camera_of` and
// `first_tick_of`.
pub type StoredCamera = (Size, Measure, Measure, Measure)
pub type Measure = F64 where 0.0 < it <= 1e6

pub type Strides = Size where it >= 1

// `points` has the hand's position at each tick. `seed` settles the trail's small irregularities,
// so that it looks the same each time that it's drawn. `cameras` says which of its prints were
// whole on the snow, and is empty for a route that was stored without them. A trail that has been
// shortened ends after `strides`. `is_flick` can't be told from the points, which leave out the
// last moments before the hand was lifted.
pub data Route {
  animal: Animal,
  seed: u32,
  points: List<Point>,
  cameras: List<StoredCamera> = [],
  strides: Strides? = none,
  is_flick: Bool = false,
} where 1 <= points.size <= max_ticks

pub Route is Json { cameras as "views" }

pub fn position(point: Point) -> Vector { Vector { x: F64(point.0), y: F64(point.1) } }

pub fn camera_of(stored: StoredCamera) -> Camera {
  (_, width, height, zoom) = stored
  Camera { size: Vector { x: width, y: height }, zoom }
}

pub fn first_tick_of(stored: StoredCamera) -> Size { stored.0 }

fn nearest_point(at: Vector) -> Point {
  (
    at.x.round().to_int_clamped(-max_coordinate, max_coordinate),
    at.y.round().to_int_clamped(-max_coordinate, max_coordinate),
  )
}

// Turns a pointer's events, which come at any rate, into one point for each tick. Times are in
// milliseconds.
pub type Recorder {
  pub readonly route: Route,
  pressed_at: F64,
  hand: Vector,
  hand_time: F64,
  steadied: Vector,
  next_tick_time: F64,
  still_ticks: Int = 0,
}
  claim @route.strides is none

pub fn Recorder.new(animal: Animal, seed: u32, hand: Vector, time: F64) -> Recorder {
  Recorder {
    route: Route { animal, seed, points: [nearest_point(hand)] },
    pressed_at: time,
    hand,
    hand_time: time,
    steadied: hand,
    next_tick_time: time + F64(tick_ms),
  }
}

// Records that the snow is seen through this camera from now on. A hand that's left off the screen
// is held at its edge.
pub fn Recorder.look_through(edit self, camera: Camera) {
  tick = if @route.cameras.is_empty() { 0 } else { @route.points.size }
  @route.cameras.retain(stored => first_tick_of(stored) < tick)
  @route.cameras.push((tick, camera.size.x, camera.size.y, camera.zoom))
  @hand = camera.on_snow(camera.pixel_of(@hand))
}

pub fn Recorder.is_full(self) -> Bool { @route.points.size == max_ticks }

pub fn Recorder.move_to(edit self, hand: Vector, time: F64) {
  @wait_until(time)
  @glide_to(hand, time)
}

// A still hand sends no events, so this has to be called as time passes.
pub fn Recorder.wait_until(edit self, time: F64) {
  still_until = time - patience_ms
  if still_until <= @hand_time { return }

  // A device can sleep for hours in the middle of a stroke.
  @next_tick_time = max(@next_tick_time, still_until - F64(longest_pause_ticks * tick_ms))
  @glide_to(@hand, still_until)
}

// Records where the hand was lifted, which may have been between two ticks, and whether it was a
// flick. A stroke that's ended some other way has no `time`, and ends when it was last heard from.
pub fn Recorder.lift(edit self, time: F64? = none) {
  // The animal hasn't set out yet when a flick is lifted.
  claim if @route.is_flick { old @route.points.size <= 15 }

  end = time else @hand_time
  @wait_until(end)
  ms = end - @pressed_at
  is_brief = ms < flick_ms and @route.points.size <= hold_ticks
  @record(@hand, slack)
  @route.is_flick =
    is_brief and @ground() * 1000.0 >= F64(Gait.gallop.starts_at) * max(ms, F64(tick_ms))
}

fn Recorder.ground(self) -> F64 {
  var ground = 0.0
  for t in 1..@route.points.size {
    ground += (position(@route.points[t]) - position(@route.points[t - 1])).length()
  }

  ground
}

fn Recorder.glide_to(edit self, hand: Vector, time: F64) {
  while @next_tick_time <= time {
    at = @hand.toward(hand, (@next_tick_time - @hand_time) / (time - @hand_time))
    @record(at, if @is_resting() { resting_slack } else { slack })
    @next_tick_time += F64(tick_ms)
  }

  @hand = hand
  @hand_time = max(@hand_time, time)
}

fn Recorder.is_resting(self) -> Bool {
  last = @route.points.size - 1
  earlier = @route.points.get(last - hold_ticks) else return false
  ground = (position(@route.points[last]) - position(earlier)).length()
  ground < F64(Gait.walk.keeps_to * hold_ticks * tick_ms) / 1000.0
}

// The route stays where it is while the hand is within `leeway` of it.
fn Recorder.record(edit self, hand: Vector, leeway: F64) {
  if (hand - @steadied).length() > leeway {
    @steadied = hand + (@steadied - hand).limited_to(slack)
  }

  point = nearest_point(@steadied)
  @still_ticks = if @route.points.last() == point { @still_ticks + 1 } else { 0 }
  if @still_ticks <= longest_pause_ticks and not @is_full() { @route.points.push(point) }
}
