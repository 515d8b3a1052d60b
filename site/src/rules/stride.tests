test "a dog's stride grows within a gait, up to that gait's limit" {
  expect [20, 130, 240, 900].map(speed => stride_length(:dog, :walk, speed)) == [90, 105, 120, 120]
  expect [580, 990, 1400].map(speed => stride_length(:dog, :gallop, speed)) == [195, 247, 300]
}

test "a horse outstrides a dog" (gait: Gait, speed: u16) {
  expect stride_length(:horse, gait, speed) > stride_length(:dog, gait, speed)
}

test "more speed kicks up more powder, up to a limit" {
  expect [0, 239, 300, 600, 100_000].map(speed => powder_grains(speed)) == [0, 0, 2, 12, 26]
}

test "a standing horse has a foot at each corner" {
  expect standing_place(:horse, :left_fore) == Placing { behind: 0.0, right: -15.0 }
  expect standing_place(:horse, :right_hind) == Placing { behind: 66.0, right: 15.0 }
}
