// What's on the snow, and what's happening there now.
import storage
import extra/undo { History }
import widgets/toasts
import ./rules/camera { Area, Camera }
import ./rules/demo { demo_route }
import ./rules/field { Field, is_damaged }
import ./rules/gaits { Animal }
import ./rules/playback { Playhead, portions_at }
import ./rules/print { Print }
import ./rules/reading { Sign, signs_beside, signs_shown }
import ./rules/rein { Rein }
import ./rules/route { patience_ms }
import ./rules/runner { lag_ms }
import ./rules/sight { areas_of }
import ./rules/steering {
  moment_at, newest_footfall, next_footfall, prints_of, step_back, strides_kept,
}
import ./rules/stroke { Means, Stroke }
import ./rules/trail { Trail, shortened }
import ./rules/vector { Vector }
import ./sound
import ./state/screen

// A hidden tab gets no frames, so a longer gap between two of them counts as this much.
const longest_frame_ms = 100.0

// A longer gap also means that the page was held up. A finger's reports can then come several
// frames late, so the page has to run smoothly for this long before it has surely heard them all.
const backlog_ms = 200.0

// When the hand stops, the recorder falls silent for a moment, and the animal is still running. So
// the playhead keeps that much of the trail in reserve, and never more than this.
const longest_reserve_ms = patience_ms + 20.0

// A child needs this long to see a notice that comes unasked, and to read it.
const notice_time = 10s

pub table Replay | rate: F64 {
  full_speed     | 1.0
  slow_motion    | 0.25
}

pub var animal = Animal.dog

// This is none when nothing is moving.
pub var playhead: Playhead? = none
pub var replay: Replay? = none

// The areas of the trails that a full field has dropped since the window last changed.
pub var dropped = List<List<Area>>()

var is_held = false
var drawing: Stroke? = none
var is_past_demo = false
var demo: Frozen<Trail>? = none
var history = History<Field>.new(max_steps: 100)

live field =
  storage.slot("field", Field {}, from_text: Field.read, on.outside_change: follow_other_tab())

live clues = storage.slot("clues", false)

pub live has_clues = @clues.value
pub live finished_trails = @field.value.routes.map(route => Frozen.of(Trail.along(route.value)))
pub live is_empty = @field.value.routes.is_empty()
pub live is_blank = @is_empty and @drawing is none
live wants_demo = @is_blank and not @is_past_demo
pub live can_undo = @history.can_undo()
pub live can_redo = @history.can_redo() and @drawing is none

// What has to stay in sight of each trail. It doesn't depend on the playhead, so a replay holds
// still.
pub live finished_areas =
  List.filled_by(@finished_trails.size, i => areas_of(@field.value.routes[i], @finished_trails[i]))

pub live stroke_areas = @drawing?.areas() else List<Area>()

pub live trails = if @drawing is some(drawing) {
  @finished_trails + [Frozen.of(drawing.trail())]
} else if @demo is some(demo) {
  [demo]
} else {
  @finished_trails
}

pub live portions = portions_at(@playhead, @trails)

// Where a replay has got to. It's none unless one is on.
pub live replay_moment = if @replay is none { none } else { @playhead }
pub live is_paused = @replay is not none and @is_held

// Where Next and Back would go.
pub live moment_ahead = if @replay_moment is some(now) { next_footfall(now, @trails) } else { none }
pub live moment_behind = if @replay_moment is some(now) { step_back(now, @trails) } else { none }

// Until a trail's first print lands, this is a footfall of the trail before.
pub live ringed_footfall = if @is_paused and @playhead is some(now) {
  newest_footfall(now, @trails)
} else {
  none
}

pub live ringed_prints = if @ringed_footfall is some(footfall) {
  prints_of(footfall, @trails).list()
} else {
  List<Print>()
}

// How many strides End here would leave the ringed trail. It's none if there's nothing to end.
pub live strides_to_keep = if @ringed_footfall is some(footfall) {
  strides_kept(@trails[footfall.trail], footfall.time)
} else {
  none
}

// How far the hand is ahead of the playhead. A replay or a demo has no hand.
pub live hand_lead_ms = if @replay is none and @demo is none { lag_ms } else { 0.0 }

pub live signs = if @has_clues {
  signs_shown(@trails, @portions)
} else if @replay is not none or @demo is not none {
  newest_signs()
} else {
  List<Sign>()
}

fn newest_signs() -> List<Sign> {
  portion = @portions.last() else return []
  signs_beside(@trails, @portions.size - 1, portion.count)
}

pub fn toggle_clues() { @clues.set(not @has_clues) }

pub fn choose(choice: Animal) {
  end_keys_stroke(none)
  @animal = choice
}

task play_demo {
  run while screen.is_measured and @wants_demo
  restart on screen.fresh_camera, @animal

  @demo = Frozen.of(Trail.along(demo_route(@animal, new_seed(), screen.fresh_camera.extent())))
  @playhead = if screen.prefers_stillness() { none } else { Playhead {} }
}

fn end_demo() {
  @demo = none
  @is_past_demo = true
}

fn new_seed() -> u32 { u32(Random.below(1 << 32)) }

// One pointer draws at a time, so a second finger or a palm does nothing.
pub fn begin_stroke(means: Means, at: Vector, time: F64) {
  end_keys_stroke(time)
  if @drawing is not none { return }
  end_demo()
  @replay = none
  @drawing = Stroke(means, @animal, new_seed(), screen.fresh_camera, at, time)
  @playhead = Playhead { trail: @finished_trails.size, time: -(lag_ms + patience_ms) }
}

pub fn move_stroke(pointer: Int, at: Vector, time: F64) {
  if edit @drawing is some(drawing) and drawing.means == :pointer(pointer) {
    drawing.move_to(at, time)
  }
}

pub fn look_through(camera: Camera) {
  if edit @drawing is some(drawing) { drawing.look_through(camera) }
}

pub fn begin_with_keys(pull: Vector, time: F64) {
  if @drawing is not none { return }
  rein = Rein(pull, screen.fresh_camera.extent(), time)
  begin_stroke(:keys(rein), rein.at, time)
}

pub fn steer(pull: Vector, time: F64) {
  if edit @drawing is some(drawing) { drawing.steer(pull, time) }
  if @drawing is some(drawing) and drawing.is_abandoned() { end_stroke() }
}

pub fn lift(pointer: Int, time: F64) {
  if @drawing?.means == :pointer(pointer) { end_stroke(time: time) }
}

// The keys' stroke stays open for a while after they're let go, so it gives way to what comes next.
fn end_keys_stroke(time: F64?) {
  if @drawing?.means is some(:keys(_)) { end_stroke(time: time) }
}

// The playhead carries on, so the animal is seen to finish its stride.
pub fn end_stroke(time: F64? = none) {
  var stroke = @drawing.take() else return
  route = Frozen.of(stroke.finish(time: time))
  @history.record(@field.value)
  areas = @finished_areas
  lost = @field.change(it => it.add(route))
  if lost > 0 {
    @dropped.extend(areas[..lost])
    toasts.show("The field is full, so snow has covered the oldest prints.")
  }

  if stroke.recorder.is_full() {
    toasts.show("That was a long way! Let go, and start a new trail.", duration: notice_time)
  }

  follow_newest_trail()
}

pub fn forget_dropped() { @dropped = [] }

pub fn undo() {
  stop()
  var earlier = copy @field.value
  if @history.undo(edit earlier) { @field.set(earlier) }
}

pub fn redo() {
  if not @can_redo { return }
  stop()
  var later = copy @field.value
  if @history.redo(edit later) { @field.set(later) }
}

pub fn clear() {
  end_demo()
  stop()
  @history.record(@field.value)
  @field.set(Field {})
}

// A replay that has begun carries on from where it is, at the new rate.
pub fn play(how: Replay) {
  if @replay is none {
    stop()
    @playhead = Playhead {}
  }

  @replay = how
  resume()
}

pub fn pause() { @is_held = true }
pub fn resume() { @is_held = false }

pub fn next() {
  pause()
  footfall = @moment_ahead else return
  @playhead = footfall
  walker = @trails[footfall.trail].animal
  for print in prints_of(footfall, @trails) { sound.play_footfall(walker, print) }
}

pub fn back() {
  pause()
  if @moment_behind is some(moment) { @playhead = moment }
}

pub fn seek(ms: F64) {
  pause()
  if @replay is not none { @playhead = moment_at(ms, @trails) }
}

pub fn end_here() {
  index = @ringed_footfall?.trail else return
  strides = @strides_to_keep else return
  route = @field.value.routes[index]
  shorter = Frozen.of(shortened(route, strides))
  stop()
  @history.record(@field.value)
  @field.change(it => it.replace(index, route, shorter))
}

pub fn stop() {
  end_stroke()
  @playhead = none
  @replay = none
}

// Undo or Redo would now wipe out the other tab's trails, so they start over.
fn follow_other_tab() {
  @history.clear()
  forget_dropped()
  end_demo()
  if @drawing is none { stop() } else { follow_newest_trail() }
  report_damage()
}

task check_stored_field { report_damage() }

// The next save leaves out what can't be read, so the text is copied first. The demo ends, or its
// prints could be taken for the old ones.
fn report_damage() {
  text = Storage.get(:local, "field") else return
  if not is_damaged(text) { return }
  _ = Storage.set(:local, "field.unread", text)
  end_demo()
  toasts.show("Some of your old tracks couldn't be read.", duration: notice_time)
}

// The trail that's being made is always the last, but the number before it can change.
fn follow_newest_trail() {
  @playhead = Playhead { trail: @trails.size - 1, time: @playhead?.time else 0.0 }
}

task keep_time {
  run while @playhead is not none and not @is_paused

  var last_frame = await Window.next_frame()
  var held_up_at = last_frame
  loop {
    now = await Window.next_frame()
    before = @playhead else return
    if now - last_frame > longest_frame_ms { held_up_at = now }
    advance(before, now, min(now - last_frame, longest_frame_ms), now - held_up_at < backlog_ms)
    if @demo is none { sound_footfalls_since(before) }
    last_frame = now
  }
}

fn sound_footfalls_since(before: Playhead) {
  now = @playhead else return
  if now.trail != before.trail { return }
  trail = @trails[now.trail]
  for print in trail.prints_between(before.time, now.time) {
    sound.play_footfall(trail.animal, print)
  }
}

fn advance(before: Playhead, now: F64, ms: F64, has_backlog: Bool) {
  if edit @drawing is some(drawing) {
    drawing.play_until(now, has_backlog: has_backlog)
    latest = drawing.runner.settled_until()
    @playhead = Playhead {
      ..before,
      time: (before.time + ms).clamp(latest - longest_reserve_ms, latest),
    }
  } else {
    @playhead = before.after(ms * (@replay?.rate else 1.0), @trails)
    if @playhead is none { stop() }
  }

  if @drawing is some(drawing) and (drawing.is_abandoned() or drawing.recorder.is_full()) {
    end_stroke()
  }
}

// A button that's let go in another window is never reported.
task end_stroke_on_leaving {
  loop {
    await Window.wait_for(["blur", "visibilitychange"])
    end_stroke()
  }
}
