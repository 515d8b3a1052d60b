// Finds room on the snow for the prints' numbers and the signs, in the page's pixels.
import math { pi }
import ./board { Board, Shape }
import ./camera { Camera, natural_zoom }
import ./gaits { Animal, Foot, Gait, gait_name }
import ./playback { Portion }
import ./print { Print }
import ./reading { Sign, place_in_stride }
import ./stride { beats }
import ./trail { Trail }
import ./vector { Vector }

// This keeps a label out of the snow's rounded corners too.
const edge_margin = 6.0

// A sign moves in steps of this size to find room, and no further than `sign_reach` in all.
const sign_step = 8
const sign_reach = 80
const sign_moves = moves_by_length()

// A number stands on its foot's side of the trail, or as few twelfths of a turn from there as it
// can.
const number_turns = [0.0, 1.0, -1.0, 2.0, -2.0, 3.0, -3.0, 4.0, -4.0, 5.0, -5.0, 6.0]

// A print's rim shows this many units beyond its sole.
const rim = 4.0

pub data Label { text: Text, gait: Gait, box: Shape }
pub data Number { trail: Size, print: Size, label: Label }

// The numbers are in the order that their prints landed.
pub data Labels { text_size: F64 = 0.0, numbers: List<Number> = [], signs: List<Label> = [] }

pub fn Labels.digit_size(self) -> F64 { @text_size + 1.0 }

// How many units a sole reaches from its middle.
table sole_reach(animal: Animal, foot: Foot) -> F64 {
  :person | _                         => 18.0
  :dog    | _                         => 13.0
  :horse  | _                         => 14.0
  :hare   | :left_fore or :right_fore => 7.0
  :hare   | _                         => 16.0
}

fn print_shape(camera: Camera, animal: Animal, print: Print) -> Shape {
  Shape {
    at: camera.pixel_of(print.pose.at),
    radius: sole_reach(animal, print.step.foot) * camera.zoom,
  }
}

// Whether a number is for a print that shows, and gives its gait and its footfall's place in its
// own stride. That's counted from the prints before it, which aren't what the code goes by.
spec fn is_true(number: Number, trails: [Frozen<Trail>], portions: [Portion]) -> Bool {
  portion = portions.get(number.trail) else return false
  trail = trails.get(number.trail) else return false
  gait = trail.prints.get(number.print)?.step.gait else return false
  earlier_beats = beats(trail.animal, gait)[..number.print % trail.animal.foot_count]
  number.print < portion.count
    and number.label.gait == gait
    and number.label.text == "{1 + earlier_beats.count(it => it.wait > 0)}"
}

// `size` is the snow's, and there's a camera for each trail. The signs keep off `words` too, if
// they can.
pub fn lay_out(
  size: Vector,
  cameras: [Camera],
  trails: [Frozen<Trail>],
  portions: [Portion],
  signs: [Sign],
  has_numbers: Bool = false,
  words: Shape? = none,
) -> Labels {
  claim every number in result.numbers { is_true(number, trails, portions) }

  if signs.is_empty() and not has_numbers { return Labels {} }

  // The text doesn't shrink as a camera backs off, or much on a phone.
  text_size = (14.4 * natural_zoom(size)).round().clamp(12.0, 14.0)
  var ground = Ground(size, cameras, words)
  for i, portion in portions {
    for print in trails[i].prints[..portion.count] {
      sole = print_shape(cameras[i], trails[i].animal, print)
      ground.prints.add(sole)
      ground.rims.add(Shape { ..sole, radius: sole.radius + rim * cameras[i].zoom })
    }
  }

  numbers = if has_numbers {
    ground.place_numbers(trails, portions, text_size)
  } else {
    List<Number>()
  }

  Labels { text_size, numbers, signs: ground.place_signs(signs, text_size) }
}

// A box as near to `at` as it can be on whole pixels, and whole on the snow.
fn box_on_snow(size: Vector, at: Vector, half: Vector) -> Shape {
  (across, down) = (half.x + edge_margin, half.y + edge_margin)
  x = max(across, min(at.x.round(), size.x - across))
  y = max(down, min(at.y.round(), size.y - down))
  Shape { at: Vector { x, y }, half }
}

// What's on the snow so far. A number is a disc, but other labels keep out of the box around it.
// `middles` has the middle of each print that has a number, which no disc may hide.
type Ground {
  size: Vector,
  cameras: List<Camera>,
  words: Shape?,
  prints: Board,
  rims: Board,
  number_boxes: Board,
  number_discs: Board,
  middles: Board,
  signs: Board,
}

fn Ground.new(size: Vector, cameras: [Camera], words: Shape?) -> Ground {
  Ground {
    size,
    cameras: cameras.list(),
    words,
    prints: Board(size),
    rims: Board(size),
    number_boxes: Board(size),
    number_discs: Board(size),
    middles: Board(size),
    signs: Board(size),
  }
}

// The later print chooses first, so in a pile it's the earlier that goes without.
fn Ground.place_numbers(
  edit self,
  trails: [Frozen<Trail>],
  portions: [Portion],
  text_size: F64,
) -> List<Number> {
  claim every number in result { is_true(number, trails, portions) }

  var numbers = List<Number>()
  for trail, portion in reverse portions {
    invariant every number in numbers { is_true(number, trails, portions) }

    animal = trails[trail].animal
    for index in reverse 0..portion.count {
      invariant every number in numbers { is_true(number, trails, portions) }

      print = trails[trail].prints[index]
      sole = print_shape(@cameras[trail], animal, print)
      box = @take_room_beside(print, sole, text_size / 2.0 + 2.0) else continue
      place = place_in_stride(animal, print.step.gait, print.step.foot)
      label = Label { text: "{place}", gait: print.step.gait, box }
      numbers.push(Number { trail, print: index, label })
    }
  }

  numbers.reversed()
}

// The box for a print's number. It's none if the print can't be seen, or there's no room beside it.
fn Ground.take_room_beside(edit self, print: Print, sole: Shape, radius: F64) -> Shape? {
  middle = Shape { at: sole.at, radius: sole.radius / 2.0 }
  is_on_snow = sole.overlaps(Shape { at: @size / 2.0, half: @size / 2.0 })
  if not is_on_snow or not @number_discs.has_room(middle) { return none }

  var best: Shape? = none
  for turn in number_turns {
    angle = print.pose.heading + F64(print.step.foot.side) * (pi / 2.0 + turn * pi / 6.0)
    beside = sole.at + Vector.along(angle) * (sole.radius + radius + 1.0)
    box = box_on_snow(@size, beside, Vector { x: radius, y: radius })
    disc = Shape { at: box.at, radius }
    if disc.overlaps(middle) or not @middles.has_room(disc) { continue }
    if not @number_boxes.has_room(box) { continue }
    is_off_prints = @prints.has_room(disc)
    if is_off_prints or best is none { best = box }
    if is_off_prints { break }
  }

  chosen = try best
  @number_boxes.add(chosen)
  @number_discs.add(Shape { at: chosen.at, radius })
  @middles.add(middle)
  chosen
}

// What a sign may have to cover, from the least harm to the most.
type Cover = nothing | words | print | number | sign

fn Ground.covered_by(self, box: Shape) -> Cover {
  if not @signs.has_room(box) { return :sign }
  if not @number_boxes.has_room(box) { return :number }
  if not @rims.has_room(box) { return :print }
  if @words is some(words) and words.overlaps(box) { :words } else { :nothing }
}

// The earlier sign chooses first, so a new one never pushes an old one away.
fn Ground.place_signs(edit self, signs: [Sign], text_size: F64) -> List<Label> {
  var placed = List<Label>()
  for sign in signs {
    text = gait_name(sign.animal, sign.gait)

    // This has room for the word in the widest of the page's fonts.
    half = Vector { x: (text_size * (0.9 + 0.28 * F64(text.size))).round(), y: text_size - 2.0 }
    home = box_on_snow(@size, @cameras[sign.trail].on_screen(sign.at, margin: 36.0), half)
    var best = home, least = Cover.sign
    for move in sign_moves {
      box = box_on_snow(@size, home.at + move, half)
      cover = @covered_by(box)
      if Int(cover) < Int(least) { (best, least) = (box, cover) }
      if cover == :nothing { break }
    }

    @signs.add(best)
    placed.push(Label { text, gait: sign.gait, box: best })
  }

  placed
}

fn moves_by_length() -> List<Vector> {
  var moves = List<(Int, Int)>()
  for y in -sign_reach..=sign_reach by sign_step {
    for x in -sign_reach..=sign_reach by sign_step {
      if x * x + y * y <= sign_reach * sign_reach { moves.push((x, y)) }
    }
  }

  moves.sorted_by(((x, y)) => x * x + y * y).map(((x, y)) => Vector { x: F64(x), y: F64(y) })
}
