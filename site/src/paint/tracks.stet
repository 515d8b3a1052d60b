// Keeps a canvas of prints up to date, painting only the new ones when it can.
import browser
import ../rules/board { Shape }
import ../rules/camera { Camera }
import ../rules/gaits { Animal }
import ../rules/playback { Portion, only_adds }
import ../rules/print { Print }
import ../rules/trail { Trail }
import ../rules/vector { Vector }
import ./canvas { Pen, aim, fit, spare_pen, spare_pen_for }
import ./powder { paint_crumbs }
import ./stamps { Stamps }

// A print can't be lifted off a canvas, and a full field takes most of a second to paint again. So
// a replay takes a snapshot after this many prints, and goes back by painting on from one of those.
// For a single step, it paints only around the prints that go.
const prints_a_snapshot = 500

// They're further apart if they'd take more than this many pixels, so long as there are a few.
const snapshot_pixels = 24_000_000
const fewest_snapshots = 8

// The canvas as it was with just the prints of `painted` on it.
data Snapshot { painted: List<Portion>, picture: HTMLCanvasElement }

pub type Tracks {
  stamps: Stamps,
  screen: Camera? = none,
  cameras: List<Camera> = [],
  painted: List<Portion> = [],
  snapshots: List<Snapshot> = [],
}

pub fn Tracks.new() -> Tracks { Tracks { stamps: Stamps() } }

// `screen` sizes the canvas, and `cameras` has the one that each trail is seen through.
pub fn Tracks.show(
  edit self,
  pen: Pen,
  screen: Camera,
  cameras: [Camera],
  trails: [Frozen<Trail>],
  portions: [Portion],
  may_go_back: Bool = false,
) {
  kept = min(@cameras.size, cameras.size)
  has_moved = @screen != screen or @cameras[..kept] != cameras[..kept]
  @screen = screen
  @cameras = cameras.list()
  if has_moved { @drop_snapshots() }
  if may_go_back and not has_moved and @patch_to_lift(trails, portions) is some(patch) {
    // A clip would change how the crumbs on its edge are shaded, so this paints on a spare canvas.
    spare = spare_pen_for(screen)
    @painted = []
    @paint_on(spare, trails, portions, within: patch)
    copy_patch(pen, screen, spare.canvas, patch)
    discard(spare.canvas)
    return
  }

  if has_moved or not only_adds(@painted, portions) {
    fit(pen, screen)
    @painted = []
  }

  @paint_on(pen, trails, portions, takes_snapshots: may_go_back)
  if not may_go_back { @drop_snapshots() }
}

// Shows these prints through whatever is on another canvas, and leaves it clear where it's clear.
pub fn Tracks.show_through(edit self, pen: Pen, animal: Animal, prints: [Print]) {
  pen.save()
  pen.global_composite_operation = :source_atop
  for print in prints { @stamps.press(pen, animal, print) }
  pen.restore()
}

// Paints the rest of `portions`, or just the prints that touch `within`.
fn Tracks.paint_on(
  edit self,
  pen: Pen,
  trails: [Frozen<Trail>],
  portions: [Portion],
  takes_snapshots: Bool = false,
  within: Shape? = none,
) {
  @skip_toward(pen, portions)
  spacing = snapshot_spacing(pen, trails)
  var count = total(@painted)
  for i, portion in portions {
    (trail, camera) = (trails[i], @cameras[i])
    aim(pen, camera)
    done = @painted.get(i)?.count else 0
    for index in done..portion.count {
      print = trail.prints[index]
      if within is some(patch) and not patch.overlaps(painted_area(camera, print)) { continue }
      paint_crumbs(pen, print)
      @stamps.press(pen, trail.animal, print)
      count += 1
      if takes_snapshots and count == (@snapshots.size + 1) * spacing {
        @take_snapshot(pen, portions[..i] + [Portion { ..portion, count: index + 1 }])
      }
    }
  }

  @painted = portions.list()
}

// A print and its crumbs are inside this part of the screen, with a few pixels to spare.
fn painted_area(camera: Camera, print: Print) -> Shape {
  Shape { at: camera.pixel_of(print.pose.at), half: Vector { x: 90.0, y: 90.0 } * camera.zoom }
}

// If `portions` only takes back one or two prints, as a step does, the pixels that they touch.
fn Tracks.patch_to_lift(self, trails: [Frozen<Trail>], portions: [Portion]) -> Shape? {
  if not (1 <= total(@painted) - total(portions) <= 2) { return none }
  if not only_adds(portions, @painted) { return none }
  var lifted = List<Shape>()
  for i, portion in @painted {
    staying = portions.get(i)?.count else 0
    for print in trails[i].prints[staying..portion.count] {
      lifted.push(painted_area(@cameras[i], print))
    }
  }

  (first, last) = (lifted[0], lifted[lifted.size - 1])
  span = Vector { x: (last.at.x - first.at.x).abs(), y: (last.at.y - first.at.y).abs() }
  larger = if first.half.x > last.half.x { first } else { last }
  Shape { at: first.at.toward(last.at, 0.5), half: larger.half + span / 2.0 }
}

// The edges are on whole pixels, or they'd leave seams.
fn copy_patch(pen: Pen, screen: Camera, picture: HTMLCanvasElement, patch: Shape) {
  from = (patch.at - patch.half) * screen.pixel_ratio
  size = patch.half * (2.0 * screen.pixel_ratio)
  pen.save()
  pen.reset_transform()
  pen.begin_path()
  pen.rect(from.x.floor(), from.y.floor(), size.x.ceil() + 1.0, size.y.ceil() + 1.0)
  pen.clip()
  replace_with(pen, picture)
  pen.restore()
}

fn replace_with(pen: Pen, picture: HTMLCanvasElement) {
  pen.save()
  pen.reset_transform()
  pen.clear_rect(0, 0, picture.width, picture.height)
  pen.draw_image(picture, 0, 0)
  pen.restore()
}

fn total(portions: [Portion]) -> Int { portions.sum(portion => Int(portion.count)) }

fn snapshot_spacing(pen: Pen, trails: [Frozen<Trail>]) -> Int {
  pixels = Int(pen.canvas.width) * Int(pen.canvas.height)
  most = max(snapshot_pixels / pixels, fewest_snapshots)
  max(trails.sum(trail => Int(trail.prints.size)).ceil_div(most), prints_a_snapshot)
}

// Puts the last snapshot that's on the way to `portions` on the canvas, if that saves any painting.
fn Tracks.skip_toward(edit self, pen: Pen, portions: [Portion]) {
  snapshot = @snapshots.last_where(it => only_adds(it.painted, portions)) else return
  if total(snapshot.painted) <= total(@painted) { return }
  replace_with(pen, snapshot.picture)
  @painted = snapshot.painted
}

fn Tracks.take_snapshot(edit self, pen: Pen, take painted: List<Portion>) {
  spare = spare_pen(Int(pen.canvas.width), Int(pen.canvas.height))
  spare.draw_image(pen.canvas, 0, 0)
  @snapshots.push(Snapshot { painted, picture: spare.canvas })
}

fn Tracks.drop_snapshots(edit self) {
  for snapshot in @snapshots { discard(snapshot.picture) }
  @snapshots.clear()
}

// A browser is slow to take back a canvas's memory, unless it's made empty.
fn discard(picture: HTMLCanvasElement) { picture.width = 0 }
