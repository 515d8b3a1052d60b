import ./helpers { straight_route }

// With its first point and its finish, each of these takes up a tenth of the field.
fn minute(seed: u32) -> Frozen<Route> { Frozen.of(straight_route(:dog, [(10, 2949)], seed: seed)) }

test "the oldest trail is snowed over only when the field is full" {
  var field = Field {}
  for seed in 0..10 { expect field.add(minute(u32(seed))) == 0 }
  expect field.add(minute(10)) == 1
  expect field.routes.map(route => Int(route.seed)) == [1, 2, 3, 4, 5, 6, 7, 8, 9, 10]
}

test "the extent takes in every route, on both sides of the middle" {
  var field = Field {}
  expect field.extent() == Vector {}
  _ = field.add(Frozen.of(Route { animal: :dog, seed: 1, points: [(-300, 5), (10, 20)] }))
  _ = field.add(Frozen.of(Route { animal: :dog, seed: 2, points: [(200, -90)] }))
  expect field.extent() == Vector { x: 300.0, y: 90.0 }
}

test "a saved route with no points, or one far off the snow, is refused" {
  points = each("[]", "[[0,99999]]")
  expect json.try_decode<Field>(`{"routes":[{"animal":"dog","seed":1,"points":` + points + "}]}")
    is none
  expect json.try_decode<Field>(`{"routes":[{"animal":"dog","seed":1,"points":[[0,9]]}]}`)
    is not none
}
