test "every print is a hollow that fits inside its picture" {
  relief = Relief(each(Sole.all), 1)
  expect relief.heights.any(height => height < -3.0)
  for x in 0..relief_width {
    expect relief.height(x, 0) == 0.0 and relief.height(x, relief_height - 1) == 0.0
  }

  for y in 0..relief_height {
    expect relief.height(0, y) == 0.0 and relief.height(relief_width - 1, y) == 0.0
  }
}

test "a hollow is darker on the side that's nearer the sun" {
  relief = Relief(:hare_hind, 1)
  (x, y) = (relief_width / 2, relief_height / 2)
  above = Vector { y: -1.0 }
  expect relief.color(x, y - 9, above).red < relief.color(x, y + 9, above).red - 30.0
  expect relief.color(x, y - 9, -above).red > relief.color(x, y + 9, -above).red + 30.0
}
