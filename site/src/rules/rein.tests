// With no pull, it sets out from the middle.
fn still_rein() -> Rein { Rein(Vector {}, Vector { x: 5000.0, y: 300.0 }, 0.0) }

fn hold(edit rein: Rein, pull: Vector, ticks: Int) {
  rein.pull = pull
  for _ in 0..ticks { rein.tick() }
}

test "a held key gathers speed, which a short gap keeps and a long one loses" {
  var rein = still_rein()
  hold(edit rein, Vector { x: -1.0 }, 101)
  expect rein.speed.is_near(570.0, 0.1) and rein.at.x.is_near(-686.8, 0.1)
  hold(edit rein, Vector {}, 5)
  expect rein.speed.is_near(570.0, 0.1)
  hold(edit rein, Vector {}, 10)
  expect rein.speed == 0.0
}

test "it turns the short way round, and stops short of the edge" {
  var rein = still_rein()
  hold(edit rein, Vector { x: -1.0 }, 1)
  hold(edit rein, Vector { y: -1.0 }, 5)
  expect rein.at.y < 0.0
  hold(edit rein, Vector { y: -1.0 }, 200)
  expect rein.at.y == -0.92 * 300.0
}
