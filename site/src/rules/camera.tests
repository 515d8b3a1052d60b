test "a pixel is found on the snow, and one outside is held at the edge" {
  camera = Camera { size: usual_size, zoom: 0.5 }
  expect camera.on_snow(Vector { x: 720.0, y: 300.0 }) == Vector { x: 200.0, y: -20.0 }
  expect camera.on_snow(Vector { x: -90.0, y: 900.0 }) == Vector { x: -1240.0, y: 620.0 }
}

fn zoom_for(x: F64, y: F64, camera: Camera? = none) -> F64 {
  Camera.fitting(usual_size, [Area { reach: Vector { x, y }, camera }]).zoom
}

test "the camera backs off only for trails that wouldn't fit, with 17.5 pixels all round" {
  expect Camera.fresh(usual_size).zoom == 1.0
  expect Camera.fitting(usual_size, []) == Camera.fresh(usual_size)
  expect zoom_for(602.5, 292.5) == 1.0
  expect zoom_for(100.0, 585.0) == 0.5
  expect zoom_for(2410.0, 585.0) == 0.25
}

test "it doesn't back off from what was drawn on this screen, or on a smaller one" {
  for (x, y, zoom) in [(1240.0, 620.0, 0.8), (900.0, 600.0, 0.8), (900.0, 621.0, 0.5)] {
    expect zoom_for(100.0, 585.0, camera: Camera { size: Vector { x, y }, zoom: 0.8 }) == zoom
  }
}

test "what was drawn small on this screen stays as it was drawn" {
  expect zoom_for(100.0, 100.0, camera: Camera { size: usual_size, zoom: 0.3 }) == 0.3
}

test "a disc shows if it's inside the edges and the rounded corners" {
  camera = Camera { size: usual_size, zoom: 0.5 }
  for (x, y, shows) in [
    (-1230.0, 0.0, true), (-1231.0, 0.0, false), (0.0, 610.0, true), (0.0, 611.0, false),
    (1221.0, -601.0, true), (1222.0, -602.0, false),
  ] {
    expect camera.shows(Disc { at: Vector { x, y }, radius: 10.0 }) == shows
  }
}

test "a place is found on the screen, and kept clear of the edge" {
  camera = Camera { size: usual_size, zoom: 0.5 }
  expect camera.on_screen(Vector { x: 200.0, y: -20.0 }) == Vector { x: 720.0, y: 300.0 }
  expect camera.on_screen(Vector { x: 1240.0, y: -620.0 }, margin: 30.0)
    == Vector { x: 1210.0, y: 30.0 }
}
