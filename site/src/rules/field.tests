import ./gaits { Animal }
import ./helpers { straight_route }
import ./trail { shortened }

// With its first point and its finish, each of these takes up a tenth of the field.
fn minute(seed: u32) -> Frozen<Route> { Frozen.of(straight_route(:dog, [(10, 2949)], seed: seed)) }

test "the oldest trail is dropped only when the field is full" {
  var field = Field {}
  for seed in 0..10 { expect field.add(minute(u32(seed))) == 0 }
  expect field.add(minute(10)) == 1
  expect field.routes.map(route => Int(route.seed)) == [1, 2, 3, 4, 5, 6, 7, 8, 9, 10]
}

test "the part of a trail that has gone takes up no room" {
  var field = Field { routes: List.filled_by(10, seed => minute(u32(seed))) }
  field.replace(4, minute(4), Frozen.of(shortened(minute(4), 1)))

  // At this crawl, the one stride that's left takes nine seconds.
  expect field.add(Frozen.of(straight_route(:dog, [(10, 2450)], seed: 10))) == 0
  expect field.routes.map(route => Int(route.seed)) == [0, 1, 2, 3, 4, 5, 6, 7, 8, 9, 10]
}

test "a route is replaced only in its own place, and not if another tab has moved it" {
  var field = Field { routes: [minute(0), minute(1), minute(0)] }
  for index in [1, 2, 3] { field.replace(index, minute(0), minute(9)) }
  expect field.routes == [minute(0), minute(1), minute(9)]
}

test "a saved route with no points, or one far off the snow, is refused" {
  points = each("[]", "[[0,99999]]")
  expect json.try_decode<Field>(`{"routes":[{"animal":"dog","seed":1,"points":` + points + "}]}")
    is none
  expect json.try_decode<Field>(`{"routes":[{"animal":"dog","seed":1,"points":[[0,9]]}]}`)
    is not none
}

// Scraps of JSON do more harm than random text, which is only skipped.
table Scrap     | text: Str {
  open_brace    | "\{"
  close_brace   | "}"
  open_bracket  | "["
  close_bracket | "]"
  quote         | `"`
  backslash     | `\`
  comma         | ","
  colon         | ":"
  null          | "null"
  digits        | "99999"
  member        | `"routes":`
  snowflake     | "❄"
}

// Every other one was stored without its cameras, every third has been shortened, and some are
// flicks.
fn short_routes(animals: [Animal]) -> List<Frozen<Route>> {
  List.filled_by(animals.size, i => {
    var route = straight_route(animals[i], [(150, 2)], seed: u32(i))
    if i % 3 == 2 { route.strides = 1 }
    route.is_flick = i % 4 == 1
    Frozen.of(
      if i % 2 == 0 { Route { ..route, cameras: [(0, 371.0, 562.0, 0.62)] } } else { route }
    )
  })
}

test "however one stored trail is spoiled, all the others are read, in their order" (
  before: List<Animal>,
  after: List<Animal>,
  cut: (u8, u8),
  scraps: List<Scrap>,
  junk: Text,
) {
  routes = short_routes(before + [Animal.dog] + after)
  var texts = routes.map(route => json.encode(route))
  sound = copy texts[before.size]
  (from, to) = (Int(cut.0) % (sound.size + 1), Int(cut.1) % (sound.size + 1))
  spoiled = sound[..min(from, to)] + scraps.map(it => it.text).join(junk) + sound[max(from, to)..]
  texts[before.size] = spoiled

  // Some changes leave a trail that can still be read.
  found = Field.read(`{"routes":[` + texts.join(",") + "]}")?.routes else []
  expect routes.size - 1 <= found.size <= routes.size
  expect found[..before.size] == routes[..before.size]
  expect found[found.size - after.size..] == routes[before.size + 1..]
}

test "wherever a stored field is cut off, or loses a character, the untouched trails are read" {
  routes = short_routes(Animal.all)
  text = json.encode(Field { routes })
  for at in 0..text.size {
    for damaged in [text[..at] + "", text[..at] + text[at + 1..]] {
      expect is_damaged(damaged) or Field.read(damaged)?.routes.size == routes.size
      untouched = routes.filter(route => damaged.contains(json.encode(route)))
      expect (Field.read(damaged)?.routes else []).filter(route => untouched.has(route))
        == untouched
    }
  }
}

test is_damaged {
  `{"routes":[]}`   => false
  `{"routes": []}`  => false
  `{"routes":[{"animal":"dog","seed":1,"points":[[0,9]],"scarf":{"color":"red"}}]}` => false
  `{"routes":[{"animal":"dog","seed":1,"points":[[0,9]],"views":[[0,371,562,0.62]]}]}` => false
  `{"routes":[{"animal":"dog","seed":1,"points":[[0,9]],"views":[[0,371,562,0]]}]}` => true
  `{"routes":[{"animal":"dog","seed":1,"points":[[0,9]],"strides":1}]}` => false
  `{"routes":[{"animal":"dog","seed":1,"points":[[0,9]],"strides":0}]}` => true
  `{"routes":[{"animal":"dragon","seed":1,"points":[[0,9]]}]}` => true
  `{"roots":[{"animal":"dog","seed":1,"points":[[0,9]]}]}` => true
  `{"routes":null}` => true
  ""                => true
}
