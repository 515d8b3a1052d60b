// Everything that's been drawn. This is what the browser keeps between visits.
import json { Json }
import ./route { Route }

// The field holds about ten minutes of drawing, by which time it's trampled all over. More would
// make the page slow, and could fill the browser's storage.
const capacity_ticks = 30_000

// The routes are oldest first.
pub data Field { routes: List<Frozen<Route>> = [] }
pub Field is Json

// Every route that can be read in a stored text, in order. It's none if damage has left none.
pub fn Field.read(text: Str) -> Field? {
  if sound_field(text) is some(field) { return field }
  routes = readable_routes(text)
  if routes.is_empty() { none } else { Field { routes } }
}

pub fn is_damaged(text: Str) -> Bool { sound_field(text) is none }

fn sound_field(text: Str) -> Field? {
  field = try json.try_decode<Field>(text)

  // Any object passes for an empty field, even one whose routes are there under a spoiled name.
  if field.routes.is_empty() and unspaced(text) != unspaced(json.encode(field)) { return none }
  field
}

fn unspaced(text: Str) -> Text { text.replace(" ", "") }

// A stored route is a pair of braces with no others between them. So it can be found without
// reading what's around it, where a stray quote or bracket would mislead a parser.
fn readable_routes(text: Str) -> List<Frozen<Route>> {
  text.split('{').list().filter_map(part => json.try_decode<Frozen<Route>>("\{{part.cut('}').0}}"))
}

// What's stored reads back as it was, so another visit or another tab makes the same prints.
pub proof fn a_stored_field_reads_back(field: Field) {
  claim Field.read(json.encode(field)) == field
  claim not is_damaged(json.encode(field))
}

// Even a tap takes the animal about a second to finish.
fn ticks_of(route: Frozen<Route>) -> Int { route.points.size + 50 }

// Adds a route, and gives how many of the oldest had to be dropped to make room.
pub fn Field.add(edit self, route: Frozen<Route>) -> Size {
  claim result <= old @routes.size and @routes == (old @routes)[result..] + [route]
  claim if (old @routes).sum(ticks_of) + ticks_of(route) <= capacity_ticks { result == 0 }

  // It loses no more than it has to, and what's left does fit.
  claim if result > 0 {
    (old @routes)[result - 1..].sum(ticks_of) + ticks_of(route) > 30_000
  }

  claim @routes.sum(ticks_of) <= 30_000

  var lost = 0
  while lost < @routes.size and @routes[lost..].sum(ticks_of) + ticks_of(route) > capacity_ticks {
    lost += 1
  }

  @routes.remove_range(0, lost)
  @routes.push(route)
  lost
}

// Puts `shorter` in place of the route at `index`, unless another tab has moved or changed that.
pub fn Field.replace(edit self, index: Size, route: Frozen<Route>, shorter: Frozen<Route>) {
  claim @routes.size == old @routes.size
  claim every i, before in old @routes {
    identical(@routes[i], if i == index and before == route { shorter } else { before })
  }

  if @routes.get(index) == route { @routes[index] = shorter }
}
