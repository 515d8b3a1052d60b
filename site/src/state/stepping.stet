// Going through a replay a footfall at a time, and ending a trail where it's paused.
import ../rules/print { Print }
import ../rules/steering {
  moment_at, newest_footfall, next_footfall, prints_of, step_back, strides_kept,
}
import ../sound
import ./replay
import ./scene

// Where Next and Back would go.
pub live moment_ahead = if replay.moment is some(now) {
  next_footfall(now, scene.trails)
} else {
  none
}

pub live moment_behind = if replay.moment is some(now) {
  step_back(now, scene.trails)
} else {
  none
}

// Until a trail's first print lands, this is a footfall of the trail before.
pub live ringed_footfall = if replay.is_paused and replay.moment is some(now) {
  newest_footfall(now, scene.trails)
} else {
  none
}

pub live ringed_prints = if @ringed_footfall is some(footfall) {
  prints_of(footfall, scene.trails).list()
} else {
  List<Print>()
}

// How many strides End here would leave the ringed trail. It's none if there's nothing to end.
pub live strides_to_keep = if @ringed_footfall is some(footfall) {
  strides_kept(scene.trails[footfall.trail], footfall.time)
} else {
  none
}

pub fn next() {
  footfall = @moment_ahead else return replay.pause()
  replay.pause_at(footfall)
  animal = scene.trails[footfall.trail].animal
  for print in prints_of(footfall, scene.trails) { sound.play_footfall(animal, print) }
}

pub fn back() {
  moment = @moment_behind else return replay.pause()
  replay.pause_at(moment)
}

pub fn seek(ms: F64) { replay.pause_at(moment_at(ms, scene.trails)) }

pub fn end_here() {
  index = @ringed_footfall?.trail else return
  scene.shorten(index, @strides_to_keep else return)
}
