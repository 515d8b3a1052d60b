import ./gaits { Gait }
import ./trail { Trail }

test "the demo shows every gait and stays on the snow, on a laptop or a phone" {
  extent = each(Vector { x: 620.0, y: 310.0 }, Vector { x: 300.0, y: 450.0 })
  prints = Trail.along(demo_route(each(Animal.all), 1, extent)).prints
  expect Gait.all.all(gait => prints.any(print => print.step.gait == gait))
  expect prints.all(print => print.pose.at.x.abs() < extent.x and print.pose.at.y.abs() < extent.y)
}

// Only a trail's route is stored, so a change to these would redraw every child's old trails.
test "a route through every gait makes the prints that it always has" {
  (animal, count, checksum) = each(
    (Animal.person, 30, 132_088),
    (Animal.dog, 60, 266_208),
    (Animal.hare, 60, 273_649),
    (Animal.horse, 48, 228_028),
  )

  prints = Trail.along(demo_route(animal, 7, Vector { x: 620.0, y: 310.0 })).prints
  sums = prints.map(
    it => it.pose.at.x.abs() + 2.0 * it.pose.at.y.abs() + 10.0 * it.pose.heading.abs() + it.time
  )
  expect (prints.size, sums.sum(it => it.round().to_int_clamped())) == (count, checksum)
}
