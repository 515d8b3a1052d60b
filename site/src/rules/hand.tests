test "a move counts toward five speeds, and the first speeds average the moves so far" {
  var hand = Hand((0, 0)), speeds = List<Size>()
  for _ in 0..6 { speeds.push(hand.move_to((-3, 4))) }
  for _ in 0..6 { speeds.push(hand.move_to((9, -1))) }
  expect speeds == [250, 125, 83, 63, 50, 0, 130, 130, 130, 130, 130, 0]
}

test "going there and back counts as moving" {
  var hand = Hand((0, 0))
  expect hand.move_to((10, 0)) == 500
  expect hand.move_to((0, 0)) == 500
}
