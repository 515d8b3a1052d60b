// A trail that's being drawn. Only its route is kept, and the prints are then made again from that.
import ./camera { Area, Camera }
import ./gaits { Animal }
import ./route { Recorder, Route }
import ./runner { Runner, begins_with }
import ./sight { areas_of }
import ./trail { Trail }
import ./vector { Vector }

pub type Stroke { pub readonly recorder: Recorder, pub readonly runner: Runner }
  claim @runner.is_following(@recorder.route) and not @recorder.route.is_flick

pub fn Stroke.new(animal: Animal, seed: u32, camera: Camera, hand: Vector, time: F64) -> Stroke {
  var recorder = Recorder(animal, seed, hand, time)
  recorder.look_through(camera)
  Stroke { recorder, runner: Runner.begin(recorder.route) }
}

// The camera can change during a stroke, if the window does.
pub fn Stroke.look_through(edit self, camera: Camera) {
  claim identical(@runner, old @runner)

  @recorder.look_through(camera)
}

// The trail so far.
pub fn Stroke.trail(self) -> Trail {
  claim identical(result.prints, @runner.prints)

  Trail.left_by(@runner)
}

pub fn Stroke.areas(self) -> List<Area> { areas_of(@recorder.route, @trail()) }

pub fn Stroke.move_to(edit self, hand: Vector, time: F64) {
  claim identical(@runner, old @runner)

  @recorder.move_to(hand, time)
}

// Brings the trail up to date. No print that has appeared is moved or taken back.
pub fn Stroke.play(edit self) {
  claim @runner.hand.points == @recorder.route.points
  claim begins_with(@runner.prints, old @runner.prints)

  @runner.catch_up(@recorder.route)
}

// The same, for a hand that has been still since it was last heard from.
pub fn Stroke.play_until(edit self, time: F64) {
  claim @runner.hand.points == @recorder.route.points
  claim begins_with(@runner.prints, old @runner.prints)

  @recorder.wait_until(time)
  @play()
}

// The route to keep, as it stands.
pub fn Stroke.route(self) -> Route {
  claim if Trail.along(result) returns kept { begins_with(kept.prints, @runner.prints) }

  @recorder.route
}

// Lifts the hand, and gives the route to keep.
pub fn Stroke.finish(self, time: F64? = none) -> Route {
  // The prints that appeared while drawing are the first of those that are kept, bit for bit.
  claim if Trail.along(result) returns kept { begins_with(kept.prints, @runner.prints) }

  var recorder = copy @recorder
  recorder.lift(time: time)
  prove if recorder.route.is_flick { @runner.prints.is_empty() }
  recorder.route
}
