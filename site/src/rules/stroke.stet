// A trail that's being drawn. Only its route is kept, and the prints are then made again from that.
import ./camera { Area, Camera }
import ./gaits { Animal }
import ./rein { Rein }
import ./route { Recorder, Route }
import ./runner { Runner, begins_with }
import ./sight { areas_of }
import ./trail { Trail }
import ./vector { Vector }

// A key's event can take this long to reach the page, so a frame leaves that much time undecided.
const key_delivery_ms = 40.0

// What draws a stroke. A pointer says where it has moved to, and the arrow keys steer a rein.
pub type Means = pointer(id: Int) | keys(Rein)

pub type Stroke {
  pub readonly means: Means,
  pub readonly recorder: Recorder,
  pub readonly runner: Runner,
}
  claim @runner.is_following(@recorder.route) and not @recorder.route.is_flick

pub fn Stroke.new(
  means: Means,
  animal: Animal,
  seed: u32,
  camera: Camera,
  hand: Vector,
  time: F64,
) -> Stroke {
  var recorder = Recorder(animal, seed, hand, time)
  recorder.look_through(camera)
  Stroke { means, recorder, runner: Runner.begin(recorder.route) }
}

// The camera can change during a stroke, if the window does.
pub fn Stroke.look_through(edit self, camera: Camera) {
  claim identical(@runner, old @runner)

  @recorder.look_through(camera)
  if edit @means is :keys(rein) { rein.extent = camera.extent() }
}

// The trail so far.
pub fn Stroke.trail(self) -> Trail {
  claim identical(result.prints, @runner.prints)

  Trail.left_by(@runner)
}

pub fn Stroke.areas(self) -> List<Area> { areas_of(@recorder.route, @trail()) }

pub fn Stroke.move_to(edit self, hand: Vector, time: F64) {
  claim identical(@runner, old @runner)

  @recorder.move_to(hand, time)
}

// Follows the keys that were held until `time`, and from then on they pull this way.
pub fn Stroke.steer(edit self, pull: Vector, time: F64) {
  claim identical(@runner, old @runner)

  @follow_keys(time)
  if edit @means is :keys(rein) { rein.pull = pull }
}

fn Stroke.follow_keys(edit self, time: F64) {
  claim identical(@runner, old @runner)

  :keys(rein) = @means else return
  var moved = copy rein
  while moved.is_behind(time) {
    moved.tick()
    @move_to(moved.at, moved.time)
  }

  @means = :keys(moved)
}

// Whether the keys have been let go for so long that the stroke is over.
pub fn Stroke.is_abandoned(self) -> Bool { @means is :keys(rein) and rein.is_abandoned() }

// Brings the trail up to a frame. A pointer that's silent has been still, unless the page has a
// backlog of its reports. No print that has appeared is moved or taken back.
pub fn Stroke.play_until(edit self, time: F64, has_backlog: Bool = false) {
  claim @runner.hand.points == @recorder.route.points
  claim begins_with(@runner.prints, old @runner.prints)

  match @means {
    :pointer(_) => if not has_backlog { @recorder.wait_until(time) }
    :keys(_) => @follow_keys(time - key_delivery_ms)
  }

  @runner.catch_up(@recorder.route)
}

// Ends the stroke at `time`, or else when it was last heard from, and gives the route to keep.
pub fn Stroke.finish(edit self, time: F64? = none) -> Route {
  // The prints that appeared while drawing are the first of those that are kept, bit for bit.
  claim identical(@runner, old @runner)
  claim if Trail.along(result) returns kept { begins_with(kept.prints, @runner.prints) }

  match @means {
    :pointer(_) => {
      var recorder = copy @recorder
      recorder.lift(time: time)
      prove if recorder.route.is_flick { @runner.prints.is_empty() }
      recorder.route
    }

    // A rein ends on a tick, and one more point would read as if it had slowed down.
    :keys(_) => {
      if time is some(end) { @follow_keys(end) }
      @recorder.route
    }
  }
}
