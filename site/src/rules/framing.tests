test "the picture is framed as the screen is, and backs off only as far as a print needs" {
  screen = Camera { size: Vector { x: 1240.0, y: 620.0 }, zoom: 1.0 }
  inside = Vector { x: -596.0, y: 286.0 }
  expect framing(screen, []) == screen and framing(screen, [inside]) == screen
  expect framing(screen, [Vector { x: -1216.0 }, inside]).zoom == 0.5
  expect framing(screen, [inside, Vector { y: 1216.0 }]).zoom == 0.25
}
