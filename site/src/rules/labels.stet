// Finds room on the snow for the signs. Everything here is in the page's pixels.
import ./board { Board, Shape }
import ./camera { Camera, natural_zoom }
import ./gaits { Animal, Foot, Gait, gait_name }
import ./playback { Portion }
import ./reading { Sign }
import ./trail { Print, Trail }
import ./vector { Vector }

// This keeps a label out of the snow's rounded corners too.
const edge_margin = 6.0

// A sign moves in steps of this size to find room, and no further than `sign_reach` in all.
const sign_step = 8
const sign_reach = 80
const sign_moves = moves_by_length()

// A print's rim shows this many units beyond its sole.
const rim = 4.0

pub data Label { text: Text, gait: Gait, box: Shape }
pub data Labels { text_size: F64 = 0.0, signs: List<Label> = [] }

// How many units a sole reaches from its middle.
table sole_reach(animal: Animal, foot: Foot) -> F64 {
  :person | _                         => 18.0
  :dog    | _                         => 13.0
  :horse  | _                         => 14.0
  :hare   | :left_fore or :right_fore => 7.0
  :hare   | _                         => 16.0
}

fn print_shape(camera: Camera, animal: Animal, print: Print) -> Shape {
  Shape {
    at: camera.pixel_of(print.pose.at),
    radius: (sole_reach(animal, print.step.foot) + rim) * camera.zoom,
  }
}

// The signs keep off `words` too, if they can.
pub fn lay_out(
  camera: Camera,
  trails: [Frozen<Trail>],
  portions: [Portion],
  signs: [Sign],
  words: Shape? = none,
) -> Labels {
  if signs.is_empty() { return Labels {} }

  // The text doesn't shrink as the camera backs off, or much on a phone.
  text_size = (14.4 * natural_zoom(camera.size)).round().clamp(12.0, 14.0)
  var prints = Board(camera.size)
  for i, portion in portions {
    for print in trails[i].prints[..portion.count] {
      prints.add(print_shape(camera, trails[i].animal(), print))
    }
  }

  Labels { text_size, signs: place_signs(camera, signs, Ground { prints, words }, text_size) }
}

// A box as near to `at` as it can be on whole pixels, and whole on the snow.
fn box_on_snow(camera: Camera, at: Vector, half: Vector) -> Shape {
  (across, down) = (half.x + edge_margin, half.y + edge_margin)
  x = max(across, min(at.x.round(), camera.size.x - across))
  y = max(down, min(at.y.round(), camera.size.y - down))
  Shape { at: Vector { x, y }, half }
}

// What a sign may have to cover, from the least harm to the most.
type Cover = nothing | words | print | sign

data Ground { prints: Board, words: Shape? }

fn Ground.covered_by(self, box: Shape, signs: Board) -> Cover {
  if not signs.has_room(box) { return :sign }
  if not @prints.has_room(box) { return :print }
  if @words is some(words) and words.overlaps(box) { :words } else { :nothing }
}

// The earlier sign chooses first, so a new one never pushes an old one away.
fn place_signs(camera: Camera, signs: [Sign], ground: Ground, text_size: F64) -> List<Label> {
  var placed = List<Label>(), taken = Board(camera.size)
  for sign in signs {
    text = gait_name(sign.animal, sign.gait)

    // This has room for the word in the widest of the page's fonts.
    half = Vector { x: (text_size * (0.9 + 0.28 * F64(text.size))).round(), y: text_size - 2.0 }
    home = box_on_snow(camera, camera.on_screen(sign.at, margin: 36.0), half)
    var best = home, least = Cover.sign
    for move in sign_moves {
      box = box_on_snow(camera, home.at + move, half)
      cover = ground.covered_by(box, taken)
      if Int(cover) < Int(least) { (best, least) = (box, cover) }
      if cover == :nothing { break }
    }

    taken.add(best)
    placed.push(Label { text, gait: sign.gait, box: best })
  }

  placed
}

fn moves_by_length() -> List<Vector> {
  var moves = List<(Int, Int)>()
  for y in -sign_reach..=sign_reach by sign_step {
    for x in -sign_reach..=sign_reach by sign_step {
      if x * x + y * y <= sign_reach * sign_reach { moves.push((x, y)) }
    }
  }

  moves.sorted_by(((x, y)) => x * x + y * y).map(((x, y)) => Vector { x: F64(x), y: F64(y) })
}
