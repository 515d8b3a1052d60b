// A trail that's being drawn. Only its route is kept, and the prints are then made again from that.
import ./camera { Area, Camera }
import ./gaits { Animal }
import ./route { Recorder, Route }
import ./sight { areas_of }
import ./trail { Trail, begins_with }
import ./vector { Vector }

pub type Stroke { pub readonly recorder: Recorder, pub readonly trail: Trail }
  claim @trail.is_following(@recorder.route) and not @recorder.route.is_flick

pub fn Stroke.new(animal: Animal, seed: u32, camera: Camera, hand: Vector, time: F64) -> Stroke {
  var recorder = Recorder(animal, seed, hand, time)
  recorder.look_through(camera)
  Stroke { recorder, trail: Trail.begin(recorder.route) }
}

// The camera can change during a stroke, if the window does.
pub fn Stroke.look_through(edit self, camera: Camera) {
  claim identical(@trail, old @trail)

  @recorder.look_through(camera)
}

pub fn Stroke.areas(self) -> List<Area> { areas_of(@recorder.route, @trail) }

pub fn Stroke.move_to(edit self, hand: Vector, time: F64) {
  claim identical(@trail, old @trail)

  @recorder.move_to(hand, time)
}

// Brings the trail up to date. No print that has appeared is moved or taken back.
pub fn Stroke.play(edit self) {
  claim @trail.hand.points == @recorder.route.points
  claim begins_with(@trail.prints, old @trail.prints)

  @trail.catch_up(@recorder.route)
}

// The same, for a hand that has been still since it was last heard from.
pub fn Stroke.play_until(edit self, time: F64) {
  claim @trail.hand.points == @recorder.route.points
  claim begins_with(@trail.prints, old @trail.prints)

  @recorder.wait_until(time)
  @play()
}

// The route to keep, as it stands.
pub fn Stroke.route(self) -> Route {
  claim if Trail.along(result) returns kept { begins_with(kept.prints, @trail.prints) }

  @recorder.route
}

// Lifts the hand, and gives the route to keep.
pub fn Stroke.finish(self, time: F64? = none) -> Route {
  // The prints that appeared while drawing are the first of those that are kept, bit for bit.
  claim if Trail.along(result) returns kept { begins_with(kept.prints, @trail.prints) }

  var recorder = copy @recorder
  recorder.lift(time: time)
  prove if recorder.route.is_flick { @trail.prints.is_empty() }
  recorder.route
}
