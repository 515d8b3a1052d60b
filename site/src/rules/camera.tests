const laptop = Vector { x: 1240.0, y: 620.0 }

test "a pixel is found on the snow, and one outside is held at the edge" {
  camera = Camera { size: laptop, zoom: 0.5 }
  expect camera.on_snow(Vector { x: 720.0, y: 300.0 }) == Vector { x: 200.0, y: -20.0 }
  expect camera.on_snow(Vector { x: -90.0, y: 900.0 }) == Vector { x: -1240.0, y: 620.0 }
}

test "the camera backs off only for trails that wouldn't fit" {
  expect Camera.fitting(laptop, Vector {}).zoom == 1.0
  expect Camera.fitting(laptop, Vector { x: 620.0, y: 310.0 }).zoom == 1.0
  expect Camera.fitting(laptop, Vector { x: 100.0, y: 620.0 }).zoom == 0.5
  expect Camera.fitting(laptop, Vector { x: 2480.0, y: 620.0 }).zoom == 0.25
}

test "a place is found on the screen, and kept clear of the edge" {
  camera = Camera { size: laptop, zoom: 0.5 }
  expect camera.on_screen(Vector { x: 200.0, y: -20.0 }) == Vector { x: 720.0, y: 300.0 }
  expect camera.on_screen(Vector { x: 1240.0, y: -620.0 }, margin: 30.0)
    == Vector { x: 1210.0, y: 30.0 }
}
