import json
import test_tabs { css }
import ../helpers { open_on }
import ../rules/camera { Camera }
import ../rules/field { Field }
import ../rules/helpers as rule_helpers { straight_route }

fn print_at(speed: Int) -> Print { Trail.along(straight_route(:dog, [(speed, 300)])).prints[12] }

test "a gallop's crumbs come down behind the foot, and a walk has none" {
  print = print_at(900)
  expect grains(print).size == 22
  expect grains(print).all(grain => 5.0 < print.pose.at.x - grain.at.x < 70.0)
  expect grains(print_at(150)).is_empty()
}

test "the crumbs stay on the page's snow" with test_tabs {
  route = straight_route(:person, [(1200, 24)])
  tab = open_on(json.encode(Field { routes: [Frozen.of(route)] }))
  box = tab.bounding_box(css("#prints"))
  camera = Camera.fresh(Vector { x: box.width, y: box.height })
  crumbs = grains(Trail.along(route).prints[3]).filter(grain => grain.at.y.abs() > 28.0)
  expect crumbs.size > 2
  for crumb in crumbs {
    at = camera.on_screen(crumb.at)
    expect tab.color_at(css("#prints"), at.x, at.y).a > 50
  }
}
