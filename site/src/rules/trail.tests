import math { tau }
import ./gaits { Foot, Gait }
import ./helpers { Move, drawn_route, straight_route }
import ./route { Coordinate, Point, Recorder }
import ./vector { Vector }

fn trail_of(animal: Animal, legs: [(Int, Int)]) -> Trail {
  Trail.along(straight_route(animal, legs))
}

// The gaits in the order that they were used.
fn gaits_of(trail: Trail) -> List<Gait> {
  var gaits = List<Gait>()
  for print in trail.prints {
    if gaits.last() != print.step.gait { gaits.push(print.step.gait) }
  }

  gaits
}

// A stride from well after the animal has settled into a steady speed.
fn steady_stride(animal: Animal, speed: Int) -> List<Print> {
  first = 5 * animal.foot_count
  trail_of(animal, [(speed, 600)]).prints[first..first + animal.foot_count].list()
}

test "a hand that speeds up and then stops gives a walk, a trot, a gallop and a shuffle" {
  trail = trail_of(each(Animal.all), [(120, 100), (400, 60), (900, 50), (0, 100)])
  expect gaits_of(trail) == [:walk, :trot, :gallop, :shuffle]
}

test "a trail begins in the gait of its first stretch of ground, or at a walk if that's too brief" {
  expect gaits_of(trail_of(:dog, [(0, 10), (900, 60)])) == [:gallop]
  expect gaits_of(trail_of(:dog, [(900, 8), (120, 60)])) == [:walk]
}

test "a twitch or a catch in a steady stroke leaves the gait alone" {
  lead_in = each(50..95)
  expect gaits_of(trail_of(:dog, [(120, lead_in), (2500, 8), (120, 50)])) == [:walk]
  expect gaits_of(trail_of(:dog, [(400, lead_in), (0, 10), (400, 50)])) == [:trot]
}

test "a hand that shakes across the limit of a trot doesn't flicker" {
  var legs: List<(Int, Int)> = [(400, 40)]
  for _ in 0..30 { legs.extend([(100, 8), (380, 8)]) }
  expect gaits_of(trail_of(:horse, legs)) == [:trot]
}

test "prints are a stride apart, and further apart at speed" {
  (speed, stride) = each((130, 105.0), (410, 152.0), (990, 247.0))
  lefts = trail_of(:person, [(speed, 500)]).prints.filter(it => it.step.foot == :left)
  expect (lefts[9].pose.at.x - lefts[4].pose.at.x).is_near(5.0 * stride, 5.0)
}

test "left feet land to the left of the route, and all point along it" {
  for print in steady_stride(each(Animal.all), each(120, 400, 900)) {
    // Left of a route that goes right is up the screen.
    expect (print.pose.at.y < 0.0) == print.step.foot.label.starts_with("left")
    expect print.pose.heading.abs() < 0.3
  }
}

test "left feet are still on the left of a route that goes down the screen" {
  route = straight_route(each(Animal.all), [(each(120, 400, 900), 200)])
  for print in Trail.along(Route { ..route, points: route.points.map(it => (it.1, it.0)) }).prints {
    if not print.is_scuff {
      expect (print.pose.at.x > 0.0) == print.step.foot.label.starts_with("left")
    }
  }
}

test "only the prints on a fast stretch of ground have the speed to kick up powder" {
  lead_in = each(100..140)
  trail = trail_of(:person, [(100, lead_in), (1000, 50), (100, 100)])
  for print in trail.prints {
    along = print.pose.at.x - F64(2 * lead_in)
    if along < -5.0 or along > 1020.0 { expect print.speed <= 100 }
    if 100.0 < along < 950.0 { expect print.speed == 1000 }
  }
}

test "a trot lands in diagonal pairs, and a walk in four even beats" {
  [a, b, c, d] = steady_stride(:horse, 400).map(it => it.time) else panic("a horse has four feet")
  expect a == b and c == d and c - b > 200.0
  walk = steady_stride(:horse, 130).map(it => it.time)
  for i in 1..4 {
    expect (walk[i] - walk[i - 1]).is_near(147.0 / 4.0 / 130.0 * 1000.0, 10.0)
  }
}

test "a hare's back feet land ahead of its front ones" {
  stride = steady_stride(:hare, each(120, 400, 900))
  expect stride[2..].all(hind => hind.step.foot.is_hind and hind.pose.at.x > stride[1].pose.at.x)
}

test "a pause leaves a few scuffs around one spot, however long it is" {
  trail = trail_of(:dog, [(100, 100), (0, each(150, 1000))])
  shuffle = trail.prints.filter(it => it.step.gait == :shuffle)
  expect 8 <= shuffle.size <= 12
  expect shuffle.all(it => it.is_scuff and (it.pose.at - Vector { x: 178.0 }).length() < 40.0)
}

test "wherever in a stride the hand stops, the next gait is the shuffle" {
  trail = trail_of(each(Animal.all), [(820, each(50..66)), (0, 100)])
  expect gaits_of(trail) == [:gallop, :shuffle]
}

test "wherever in a stride the hand stops, a pause of 0.9 seconds is enough for a shuffle" {
  (animal, speed) = (each(Animal.all), each(120, 900))
  for lead_in in 50..110 {
    expect gaits_of(trail_of(animal, [(speed, lead_in), (0, 45), (speed, 40)])).has(:shuffle)
  }
}

test "wherever in a stride the hand is lifted, the animal finishes in the gait that it's in" {
  animal = each(Animal.all)
  for ms in 1000..1500 by 3 {
    expect gaits_of(drawn(animal, [:steady(820, ms)])) == [:gallop]
  }
}

test "a hand that wavers between a trot and a dash isn't left walking, whatever its rhythm" {
  (animal, fast) = (each(Animal.all), each(700, 1000, 1500, 2000))
  (slow_ticks, fast_ticks) = (each(3..14), each(3..12))
  var legs: List<(Int, Int)> = [(120, 50)]
  for _ in 0..20 { legs.extend([(350, slow_ticks), (fast, fast_ticks)]) }
  last_walked = trail_of(animal, legs).prints.last_where(it => it.step.gait == :walk)

  // It may wait for 0.6 seconds, and finish a stride of up to 168 units before and after that.
  expect (last_walked?.time else 0.0) < 1000.0 + 600.0 + 2.0 * 168.0 / 0.35
}

test "a tap leaves the animal standing on all its feet" {
  animal = each(Animal.all)
  expect trail_of(animal, []).prints.map(it => it.step.gait)
    == List.filled(animal.foot_count, Gait.shuffle)
}

test "going through a trail a frame at a time meets each print once" {
  trail = trail_of(:dog, [(400, 100)])
  var met = List<Print>()
  for frame in 0..200 {
    met.extend(trail.prints_between(F64(frame) * 20.0, F64(frame + 1) * 20.0))
  }

  expect met == trail.prints
}

fn drawn(animal: Animal, moves: [Move]) -> Trail { Trail.along(drawn_route(animal, moves)) }

// A stride's ground runs from its first print to the next stride's, or to the end of the route.
data Ground { gait: Gait, from: F64, to: F64 }

fn strides_of(trail: Trail) -> List<Ground> {
  feet = trail.animal.foot_count
  List.filled_by(trail.prints.size / feet, i => Ground {
    gait: trail.prints[i * feet].step.gait,
    from: trail.prints[i * feet].pose.at.x,
    to: trail.prints.get((i + 1) * feet)?.pose.at.x else trail.path.end().x,
  })
}

// How much of the ground between two places was galloped.
fn galloped(trail: Trail, from: F64, to: F64) -> F64 {
  strides_of(trail)
    .filter(it => it.gait == :gallop)
    .sum(it => max(min(it.to, to) - max(it.from, from), 0.0))
}

fn shuffles_only_near(trail: Trail, rests: [F64]) -> Bool {
  trail.prints
    .filter(it => it.step.gait == :shuffle)
    .all(print => rests.any(x => (print.pose.at.x - x).abs() <= 250.0))
}

test "a dash is mostly galloped, and any shuffle stays where the hand rested" {
  trail = drawn(each(Animal.all), [:rest(each(500, 0)), :sweep(1000, each(700, 1000, 1500))])
  expect galloped(trail, 0.0, 1000.0) > 500.0
  expect shuffles_only_near(trail, [0.0])
}

test "a hare hops, shuffles at a pause, and bounds for most of the dash that follows" {
  trail = drawn(:hare, [:steady(120, 2000), :rest(1000), :sweep(1000, 1000)])
  expect gaits_of(trail) == [:walk, :shuffle, :gallop]
  expect galloped(trail, 240.0, 1240.0) > 500.0
  expect shuffles_only_near(trail, [240.0])
}

test "a burst, a shake and a gradual rise through a pointer give the gaits that they should" {
  expect gaits_of(drawn(:dog, [:steady(120, 1500), :steady(2500, 160), :steady(120, 1000)]))
    == [:walk]

  var shaky: List<Move> = [:steady(400, 800)]
  for _ in 0..10 { shaky.extend([:steady(100, 160), :steady(380, 160)]) }
  expect gaits_of(drawn(:horse, shaky)) == [:trot]

  rising: List<Move> = [:steady(120, 2000), :steady(400, 1200), :steady(900, 1000), :rest(2000)]
  expect gaits_of(drawn(:hare, rising)) == [:walk, :trot, :gallop, :shuffle]
}

test "a finger that creeps a little while it's held still leaves a shuffle" {
  trail = drawn(each(Animal.all), [:steady(120, 1500), :steady(4, 3000), :steady(120, 1500)])
  expect gaits_of(trail) == [:walk, :shuffle, :walk]
}

test "a burst that's too brief to change the gait still lengthens the stride" {
  trail = drawn(:person, [:rest(1000), :sweep(500, 150)])
  expect not gaits_of(trail).has(:trot) and not gaits_of(trail).has(:gallop)
  strides = strides_of(trail).filter(it => 100.0 <= it.from and it.to <= 450.0)
  expect strides.size >= 2
  for stride in strides { expect stride.to - stride.from > 102.0 }
}

type Millis = Int where 1 <= it <= 1500
type Pace = Int where 1 <= it <= 2600
type DashMillis = Int where 700 <= it <= 1500

// Whatever a hand may do before or after a dash. A creep and a twitch have cases of their own,
// since they'd seldom be drawn otherwise.
type Wander =
  | rest(Millis)
  | go(Pace, Millis)
  | creep(Pace, Millis)
  | twitch(Pace, Millis)
  | sweep(Pace, Millis)

type Wanders = List<Wander> where it.size <= 4

fn moves_of(wanders: [Wander]) -> List<Move> {
  wanders.map(wander => match wander {
    :rest(ms) => Move.rest(2 * ms)
    :go(speed, ms) => :steady(speed, ms)
    :creep(speed, ms) => :steady(speed / 8, ms)
    :twitch(speed, ms) => :steady(speed, ms / 6 + 1)
    :sweep(length, ms) => :sweep(length / 2, ms)
  })
}

fn expect_dash_is_galloped(animal: Animal, before: [Move], ms: Int, after: [Move]) {
  trail = drawn(animal, before.list() + [Move.sweep(1000, ms)] + after.list())
  start = before.sum(move => move.distance(1.0))
  expect galloped(trail, start, start + 1000.0) > 500.0

  // A hand that's lifted at the end of its dash hasn't rested there.
  next_rest = if after.is_empty() { 2000.0 } else { 1000.0 }
  shuffle = trail.prints.filter(it => it.step.gait == :shuffle).map(it => it.pose.at.x - start)
  expect shuffle.all(x => x <= 250.0 or x >= next_rest - 250.0)
}

test "a dash is mostly galloped, whatever the hand did before it and does after it" (
  animal: Animal,
  before: Wanders,
  ms: DashMillis,
  after: Wanders,
) {
  expect_dash_is_galloped(animal, moves_of(before), ms, moves_of(after))
}

test "a dash is mostly galloped, wherever in a stride it begins" {
  (animal, ms) = (each(Animal.all), each(700, 1000, 1500))
  for lead_in in 0..1500 by 20 {
    expect_dash_is_galloped(animal, [:rest(2 * lead_in)], ms, [])
    for speed in [60, 120, 400, 900] {
      expect_dash_is_galloped(animal, [:rest(1000), :steady(speed, lead_in)], ms, [])
    }
  }
}

type Degrees = Int where 0 <= it < 360
type Drift = Int where 0 <= it <= 5
type Hertz = Int where 3 <= it <= 12
type Crawl = Int where 20 <= it <= 60

// A real hand is never quite still. It trembles by some units, and creeps by some a second.
data Unsteadiness { tremble: Drift, hertz: Hertz, across: Degrees, creep: Drift, toward: Degrees }

fn direction(degrees: Degrees) -> Vector { Vector.along(F64(degrees) / 360.0 * tau) }

fn Unsteadiness.offset(self, seconds: F64) -> Vector {
  direction(@across) * (F64(@tremble) * (tau * F64(@hertz) * seconds).sin())
    + direction(@toward) * (F64(@creep) * seconds)
}

// The trail of a hand whose place is given for each second, from a pointer that reports at 60 Hz.
fn traced(animal: Animal, ms: Int, hand_at: fn(F64) -> Vector) -> Trail {
  var recorder = Recorder(animal, 7, hand_at(0.0), 0.0)
  for time in 17..=ms by 17 { recorder.move_to(hand_at(F64(time) / 1000.0), F64(time)) }
  recorder.lift()
  Trail.along(recorder.route)
}

// The hand goes due right for `ms`, and then pauses for 1.5 seconds.
fn paused(animal: Animal, speed: Int, ms: Int, unsteadiness: Unsteadiness) -> Trail {
  stop = F64(ms) / 1000.0
  traced(animal, ms + 1500, seconds => {
    Vector { x: F64(speed) * min(seconds, stop) } + unsteadiness.offset(max(seconds - stop, 0.0))
  })
}

test "a pause of 1.5 seconds leaves a shuffle, however the hand came to it and trembles or creeps" (
  animal: Animal,
  speed: Pace,
  ms: DashMillis,
  unsteadiness: Unsteadiness,
) {
  expect gaits_of(paused(animal, speed + 100, ms, unsteadiness)).has(:shuffle)
}

test "the widest tremble on top of the fastest creep is still a pause" {
  slanting = Unsteadiness { tremble: 5, hertz: 3, across: 50, creep: 5, toward: 9 }
  expect gaits_of(paused(:horse, 115, 1489, slanting)) == [:walk, :shuffle]
  sideways = Unsteadiness { ..slanting, across: 269, toward: 0 }
  expect gaits_of(paused(:dog, 102, 1156, sideways)) == [:walk, :shuffle]
}

test "a hand that keeps moving at a walk's speed is never taken to have paused" (
  animal: Animal,
  speed: Crawl,
  heading: Degrees,
) {
  trail = traced(animal, 8000, seconds => {
    direction(heading) * (F64(speed) * seconds + 100.0 * min(seconds, 1.0))
  })

  expect gaits_of(trail) == [:walk]
  expect trail.prints.all(it => not it.is_scuff or it.time > 7900.0)
}

type BurstLength = Int where 500 <= it <= 1240
type BurstMillis = Int where 150 <= it <= 250

test "the strides that a burst leaves on the snow are longer than a slow walk's" (
  animal: Animal,
  before: Wanders,
  length: BurstLength,
  ms: BurstMillis,
) {
  stroll = strides_of(drawn(animal, [:steady(110, 5000)]))[2]
  lead_in = moves_of(before) + [Move.rest(each(0, 1000))]
  start = lead_in.sum(move => move.distance(1.0))
  for stride in strides_of(drawn(animal, lead_in + [Move.sweep(length, ms)])) {
    if start + 0.2 * F64(length) <= stride.from and stride.to <= start + 0.9 * F64(length) {
      expect stride.to - stride.from > stroll.to - stroll.from
    }
  }
}

test "the strides stay long all the way to a pointer that has jumped" {
  trail = drawn(:hare, [:rest(1000), :sweep(1700, 2)])
  strides = strides_of(trail).filter(it => 100.0 <= it.from and it.to <= 1650.0)
  expect strides.size >= 10 and strides.all(it => it.to - it.from > 120.0)
}

test "a twitch just before a dash doesn't use up the animal's wait for it" {
  expect_dash_is_galloped(:person, [:steady(2060, 125)], 700, [])
  expect_dash_is_galloped(:hare, [:rest(849), :steady(215, 384), :sweep(508, 215)], 700, [])
}

// A moment of a brief stroke, whose speed is cubed so that it's as often a crawl as a jump.
type Jerk { pace: u8, span: u8 }
type Jerks = List<Jerk> where it.size <= 5

fn Jerk.ms(self) -> Int { 1 + Int(@span) % 160 }

fn Jerk.move(self) -> Move {
  speed = (Int(@pace) % 32).pow(3)
  if speed == 0 { :rest(@ms()) } else { :steady(speed, @ms()) }
}

test "a stroke that's brief and fast is all galloped, and any other is read as its points alone" (
  animal: Animal,
  jerks: Jerks,
) {
  route = drawn_route(animal, jerks.map(it => it.move()))
  (ms, ground) = (jerks.sum(it => it.ms()), route.points[route.points.size - 1].0)
  trail = Trail.along(route)
  if ms < 300 and ground * 1000 >= 580 * max(ms, 20) {
    expect gaits_of(trail) == [:gallop]
  } else {
    expect trail.prints == Trail.along(Route { animal, seed: 7, points: route.points }).prints
  }

  expect Trail.along(shortened(route, 1)).prints == trail.prints[..animal.foot_count]
}

test "a flick lasts under 0.3 seconds, and its route averages 580 or more" {
  // The route trails the hand by 5 units.
  (speed, held_ms, gait) =
    each((4000, 49, Gait.gallop), (4000, 50, Gait.walk), (600, 0, Gait.gallop), (596, 0, Gait.walk))

  expect gaits_of(drawn(each(Animal.all), [:steady(speed, 250), :rest(held_ms)])) == [gait]
}

test "a flick is galloped to its end, however long the animal takes to get there" {
  animal = each(Animal.all)
  for length in 500..20_000 by 250 {
    expect gaits_of(drawn(animal, [:sweep(length, 40)])) == [:gallop]
  }
}

fn scribble(animal: Animal, moves: [(i8, i8, u8)]) -> Route {
  var points: List<Point> = [(0, 0)], x = 0, y = 0
  for (dx, dy, ticks) in moves[..min(moves.size, 30)] {
    for _ in 0..ticks % 24 {
      (x, y) = ((x + dx).clamp(-900, 900), (y + dy).clamp(-900, 900))
      points.push((Coordinate(x), Coordinate(y)))
    }
  }

  Route { animal, seed: 1, points }
}

test "any scribble's prints come in time order, close to the animal" (
  animal: Animal,
  moves: List<(i8, i8, u8)>,
) {
  trail = Trail.along(scribble(animal, moves))
  for i, print in trail.prints {
    expect 0.0 <= print.time <= trail.duration()
    expect i == 0 or trail.prints[i - 1].time <= print.time
    expect (print.pose.at - trail.path.pose_at(trail.distance_at(print.time)).at).length() < 115.0
  }
}

test "any scribble ends where the hand did" (animal: Animal, moves: List<(i8, i8, u8)>) {
  route = scribble(animal, moves)
  trail = Trail.along(route)
  expect (trail.path.end() - position(route.points[route.points.size - 1])).length() < 1.0
  expect trail.duration() >= F64((route.points.size - 1) * tick_ms)
}

test "a stored route that jumps between the farthest corners still ends where it should" {
  points: List<Point> = [(-20_000, -20_000), (20_000, 20_000)]
  trail = Trail.along(Route { animal: each(Animal.all), seed: u32.max_value(), points })
  expect (trail.path.end() - position(points[1])).length() < 1.0
  expect (trail.prints[trail.prints.size - 1].pose.at - position(points[1])).length() < 115.0
}

// The stepper's claim counts the hand's ticks, and this counts the animal's.
test "any two changes of gait are seen at least 15 ticks apart" (animal: Animal, wanders: Wanders) {
  prints = drawn(animal, moves_of(wanders)).prints
  var last_change = -15.0
  for i in 1..prints.size {
    if prints[i].step.gait == prints[i - 1].step.gait { continue }
    tick = (prints[i].time / 20.0).ceil()
    expect tick - last_change >= 15.0
    last_change = tick
  }
}

test "the prints that appear while drawing are the ones that are kept" (
  animal: Animal,
  moves: List<(i8, i8, u8)>,
) {
  route = scribble(animal, moves)
  var growing = Runner.begin(route)
  for size in 1..=route.points.size by 7 {
    growing.catch_up(Route { ..route, points: route.points[..size] })
  }

  kept = Trail.along(route)
  expect growing.prints == kept.prints[..growing.prints.size]

  // A foot that lands just where two ticks meet may belong to either.
  expect growing.prints.all(it => it.time <= growing.settled_until())
  expect kept.prints[growing.prints.size..].all(it => it.time >= growing.settled_until())
}

test "a shortened trail's animal stops as its last print lands" {
  route = straight_route(each(Animal.all), [(400, 100)])
  (whole, short) = (Trail.along(route), Trail.along(Route { ..route, strides: 2 }))
  expect short.prints == whole.prints[..2 * route.animal.foot_count]
  end = short.duration()
  expect end - 20.0 < short.prints[short.prints.size - 1].time <= end
  expect (short.distance_at(end), short.speed_at(end)) == (whole.distance_at(end), 400)
  for later in [end + 1.0, end + 700.0] {
    expect (short.distance_at(later), short.speed_at(later)) == (whole.distance_at(end), 0)
  }
}

test "a stored route that calls for more strides than it has keeps them all" {
  route = straight_route(:dog, [(400, 100)])
  expect Trail.along(Route { ..route, strides: each(6, 7, 1 << 50) }).prints
    == Trail.along(route).prints
}

test "a scribble that's shortened, again and again, keeps the very prints that it had" (
  animal: Animal,
  moves: List<(i8, i8, u8)>,
  cuts: List<u8>,
) {
  var route = scribble(animal, moves)
  whole = Trail.along(route)
  var strides = whole.prints.size / animal.foot_count
  for cut in cuts {
    strides -= 1 + Int(cut) % 8
    route = shortened(route, Strides.of(strides) else break)
    short = Trail.along(route)
    expect short.prints == whole.prints[..strides * animal.foot_count]
    expect short.distance_at(1e9) == whole.distance_at(short.duration())

    // Only the 0.3 seconds that the hand was ahead by are left of the rest.
    expect F64((route.points.size - 1) * 20) <= short.duration() + 320.0
  }
}
