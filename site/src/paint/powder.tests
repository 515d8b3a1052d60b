import ../rules/helpers { straight_route }

fn print_at(speed: Int) -> Print { Trail.along(straight_route(:dog, [(speed, 300)])).prints[12] }

test "a gallop's crumbs come down behind the foot, and a walk has none" {
  print = print_at(900)
  expect grains(print).size == 22
  expect grains(print).all(grain => 5.0 < print.pose.at.x - grain.at.x < 70.0)
  expect grains(print_at(150)).is_empty()
}
