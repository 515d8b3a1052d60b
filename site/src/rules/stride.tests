import math { tau }
import ./print { Print }
import ./route { Coordinate, Point, Route }
import ./trail { Trail }
import ./vector { Vector }

test "a dog's stride grows within a gait, up to that gait's limit" {
  expect [20, 130, 240, 900].map(speed => stride_length(:dog, :walk, speed)) == [90, 105, 120, 120]
  expect [580, 990, 1400].map(speed => stride_length(:dog, :gallop, speed)) == [195, 247, 300]
}

test "a horse outstrides a dog" (gait: Gait, speed: u16) {
  expect stride_length(:horse, gait, speed) > stride_length(:dog, gait, speed)
}

test "more speed kicks up more powder, up to a limit" {
  expect [0, 239, 300, 600, 100_000].map(speed => powder_grains(speed)) == [0, 0, 2, 12, 26]
}

test "a standing horse has a foot at each corner" {
  expect standing_place(:horse, :left_fore) == Placing { behind: 0.0, right: -15.0 }
  expect standing_place(:horse, :right_hind) == Placing { behind: 66.0, right: 15.0 }
}

// The rest measure the strides on the snow, from each print to the same foot's next one.

// A straight trail. Each leg is a speed in units a second, and a number of ticks.
fn trail_toward(animal: Animal, degrees: Int, legs: [(Int, Int)]) -> Trail {
  direction = Vector.along(F64(degrees) * tau / 360.0)
  var points: List<Point> = [(0, 0)], at = Vector {}
  for (speed, ticks) in legs {
    for _ in 0..ticks {
      at += direction * (F64(speed) / 50.0)
      points.push((Coordinate(Int(at.x.round())), Coordinate(Int(at.y.round()))))
    }
  }

  Trail.along(Route { animal, seed: u32(degrees), points })
}

fn ground_between(from: Print, to: Print) -> F64 { (to.pose.at - from.pose.at).length() }

// The strides of 2,500 units at one speed, apart from those of setting out and of stopping.
fn steady_strides(animal: Animal, degrees: Int, speed: Int) -> List<F64> {
  ticks = 2500 * 50 / speed + 30
  prints = trail_toward(animal, degrees, [(speed, ticks)]).prints
    .filter(it => 500.0 <= it.time <= F64(ticks * 20))
  feet = animal.foot_count
  List.filled_by(prints.size - feet, i => ground_between(prints[i], prints[i + feet]))
}

// These two are written out from README.md, so that they share nothing with the code.
table promised_strides(gait: Gait) -> (F64, F64) {
  :shuffle => (70.0, 120.0)
  :walk    => (90.0, 120.0)
  :trot    => (130.0, 175.0)
  :gallop  => (195.0, 300.0)
}

table promised_scale(animal: Animal) -> F64 {
  :person or :dog => 1.0
  :hare           => 1.05
  :horse          => 1.4
}

fn promised_stride(animal: Animal, speed: Int) -> F64 {
  (gait, from, to) = match speed {
    ..240 => (Gait.walk, 20, 240)
    240..580 => (Gait.trot, 240, 580)
    else => (Gait.gallop, 580, 1400)
  }

  (shortest, longest) = promised_strides(gait)
  part = min(F64(speed - from) / F64(to - from), 1.0)
  (shortest + (longest - shortest) * part) * promised_scale(animal)
}

type Degrees = Int where 0 <= it < 360

test "at a steady speed, in any direction, each foot's prints are the promised stride apart" (
  animal: Animal,
  degrees: Degrees,
) {
  for speed in [40, 130, 220, 260, 410, 560, 600, 990, 1400, 3000] {
    strides = steady_strides(animal, degrees, speed)
    expect strides.size >= 4 * animal.foot_count

    // Each print slips by up to 1.4 units, and the route and the stride are in whole ones.
    for stride in strides { expect stride.is_near(promised_stride(animal, speed), 6.0) }
  }
}

// Below a speed of 20 the hand has stopped, and the animal may tread on the spot.
type MovingSpeed = Int where 20 <= it <= 1600
type Ticks = Int where 1 <= it <= 60
type Legs = List<(MovingSpeed, Ticks)> where it.size <= 10

test "however a moving hand's speed varies, each stride on the snow is within its gait's range" (
  animal: Animal,
  degrees: Degrees,
  legs: Legs,
) {
  trail = trail_toward(animal, degrees, legs.map(leg => (Int(leg.0), Int(leg.1))))
  prints = trail.prints_between(0.0, F64(legs.sum(leg => Int(leg.1)) * 20))
  for i in animal.foot_count..prints.size {
    (from, to) = (prints[i - animal.foot_count], prints[i])
    if from.step.gait != to.step.gait { continue }
    (shortest, longest) = promised_strides(to.step.gait)

    // A foot lands up to 52% of a stride behind the shoulders, or 17% for a front one. So as the
    // stride changes, the foot's place shifts by that much of the change.
    shift = (longest - shortest) * if to.step.foot.is_hind { 0.52 } else { 0.17 }
    stride = ground_between(from, to) / promised_scale(animal)
    expect shortest - shift - 6.0 <= stride <= longest + shift + 6.0
  }
}
