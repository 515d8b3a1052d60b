fn hold(edit stepper: Stepper, speed: Size, ticks: Int) {
  for _ in 0..ticks { stepper.read_speed(speed) }
}

fn stride(edit stepper: Stepper) -> List<Foot> {
  var feet = List<Foot>()
  for _ in 0..stepper.animal.foot_count { feet.push(stepper.step().foot) }
  feet
}

test "a horse walks, trots and gallops with its feet in the orders that a riding book gives" {
  var horse = Stepper(:horse)
  expect stride(edit horse) == [:left_hind, :left_fore, :right_hind, :right_fore]
  hold(edit horse, 300, 15)
  expect stride(edit horse) == [:left_hind, :right_fore, :right_hind, :left_fore]
  hold(edit horse, 700, 15)
  expect stride(edit horse) == [:left_hind, :right_hind, :left_fore, :right_fore]
}

test "a galloping dog's feet go round in a circle, and a hare lands front feet first" {
  var dog = Stepper(:dog), hare = Stepper(:hare)
  hold(edit dog, 700, 15)
  expect stride(edit dog) == [:left_hind, :right_hind, :right_fore, :left_fore]
  expect stride(edit hare) == [:left_fore, :right_fore, :left_hind, :right_hind]
}

test "a change of speed counts after 15 ticks, and not after 14" {
  var person = Stepper(:person)
  hold(edit person, 100, 30)
  hold(edit person, 300, 14)
  _ = stride(edit person)
  expect person.gait == :walk
  hold(edit person, 300, 1)
  expect person.step().gait == :trot
}

test "a stride that has begun is finished in its own gait" {
  var dog = Stepper(:dog)
  _ = dog.step()
  hold(edit dog, 900, 50)
  _ = stride(edit dog)
  expect dog.steps.map(step => step.gait) == [:walk, :walk, :walk, :walk, :gallop]
}

test "a speed between a gait's two limits neither starts it nor ends it" {
  var dog = Stepper(:dog)
  hold(edit dog, 215, 50)
  _ = stride(edit dog)
  expect dog.gait == :walk
  hold(edit dog, 240, 15)
  _ = stride(edit dog)
  hold(edit dog, 215, 50)
  _ = stride(edit dog)
  expect dog.gait == :trot
}

test "a hand on its way to a dash or a stop skips the gaits between" {
  var dog = Stepper(:dog)
  hold(edit dog, 300, 5)
  hold(edit dog, 1500, 10)
  _ = stride(edit dog)
  expect dog.gait == :walk
  hold(edit dog, 1500, 5)
  _ = stride(edit dog)
  expect dog.gait == :gallop
  hold(edit dog, 300, 5)
  hold(edit dog, 0, 10)
  _ = stride(edit dog)
  expect dog.gait == :gallop
  hold(edit dog, 0, 5)
  expect dog.step().gait == :shuffle
}

test "a trot is put off for a hand that wavers, but only for 0.6 seconds" {
  var dog = Stepper(:dog)
  hold(edit dog, 300, 14)

  // The trot is first due at tick 15, and the hand seems to be dashing at every stride.
  for ticks in [1, 10, 10, 9] {
    hold(edit dog, 300, ticks - 1)
    hold(edit dog, 900, 1)
    _ = stride(edit dog)
  }

  expect dog.speeds.size == 44 and dog.gait == :walk
  hold(edit dog, 900, 1)
  expect dog.step().gait == :trot
}

test "a hand that lurches between a standstill and a dash never changes the gait" {
  var horse = Stepper(:horse)
  for _ in 0..20 {
    hold(edit horse, 0, 14)
    _ = stride(edit horse)
    hold(edit horse, 2000, 14)
    _ = stride(edit horse)
  }

  expect horse.steps.all(step => step.gait == :walk)
}
