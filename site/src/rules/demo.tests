import ./gaits { Gait }
import ./trail { Trail }

test "the demo shows every gait and stays on the snow, on a laptop or a phone" {
  extent = each(Vector { x: 620.0, y: 310.0 }, Vector { x: 300.0, y: 450.0 })
  prints = Trail.along(demo_route(each(Animal.all), 1, extent)).prints
  expect Gait.all.all(gait => prints.any(print => print.step.gait == gait))
  expect prints.all(print => print.pose.at.x.abs() < extent.x and print.pose.at.y.abs() < extent.y)
}
