import ./helpers { straight_route }

fn trail(animal: Animal, speed: Int) -> Frozen<Trail> {
  Frozen.of(Trail.along(straight_route(animal, [(speed, 100)])))
}

test "a reading is of the playhead's trail, at its time" {
  trails = [trail(:horse, 900), trail(:person, 150)]
  expect reading_at(Playhead { trail: 1, time: 700.0 }, trails)
    == Reading { animal: :person, gait: :walk, foot: :right, speed: 150 }
  expect reading_at(Playhead { time: 1500.0 }, trails)?.gait == Gait.gallop
  expect reading_at(Playhead {}, trails)?.foot is none
}

test "only a trot's pairs and a hopping hare's back feet land together" {
  expect foot_groups(:dog, :trot) == [[:left_hind, :right_fore], [:right_hind, :left_fore]]
  expect foot_groups(:hare, :walk) == [[:left_fore], [:right_fore], [:left_hind, :right_hind]]
  expect foot_groups(:horse, :gallop).size == 4 and foot_groups(:person, :trot).size == 2
}

test "prints are counted by animal and gait, and only once they show" {
  trails = [trail(:person, 130), trail(:dog, 130), trail(:person, 130)]
  portions = [6, 8, 3].map(count => Portion { seed: 7, count })
  expect print_count(trails, portions, :person, :walk) == 9
  expect print_count(trails, portions, :person, :trot) == 0
}

expect [0, 130, 410, 990, 5000].map(speed => meter_percent(speed)) == [0, 37, 62, 87, 100]

test "a sign stands beside the place where each gait begins" {
  stopping = Trail.along(straight_route(:dog, [(150, 100), (0, 100)]))
  signs = signs_beside([Frozen.of(stopping)], 0, stopping.prints.size)
  expect signs.map(sign => (sign.gait, sign.at.x.round(), sign.at.y.round()))
    == [(Gait.walk, 21.0, -60.0), (Gait.shuffle, 300.0, 60.0)]
  expect signs_beside([Frozen.of(stopping)], 0, 3).size == 1
}

test "a caption names each animal once" {
  (hare, dog) = (trail(:hare, 100), trail(:dog, 100))
  expect who_was_here([hare, hare]) == "A hare was here"
  expect who_was_here([hare, dog, hare]) == "A hare and a dog were here"
  expect who_was_here([dog, trail(:person, 0), hare]) == "A dog, a person and a hare were here"
}
