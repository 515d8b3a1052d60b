// Keeps a canvas of prints up to date, painting only the new ones when it can.
import browser
import ../rules/camera { Camera }
import ../rules/playback { Portion, only_adds }
import ../rules/trail { Trail }
import ./canvas { Pen, fit, spare_pen }
import ./powder { paint_crumbs }
import ./stamps { Stamps }

// A print can't be lifted off a canvas, and a full field takes most of a second to paint again. So
// a replay takes a snapshot after this many prints, and goes back by painting on from one of those.
const prints_a_snapshot = 500

// They're further apart if they'd take more than this many pixels, so long as there are a few.
const snapshot_pixels = 24_000_000
const fewest_snapshots = 8

// The canvas as it was with just the prints of `painted` on it.
data Snapshot { painted: List<Portion>, picture: HTMLCanvasElement }

pub type Tracks {
  stamps: Stamps,
  camera: Camera? = none,
  painted: List<Portion> = [],
  snapshots: List<Snapshot> = [],
}

pub fn Tracks.new() -> Tracks { Tracks { stamps: Stamps() } }

pub fn Tracks.show(
  edit self,
  pen: Pen,
  camera: Camera,
  trails: [Frozen<Trail>],
  portions: [Portion],
  may_go_back: Bool = false,
) {
  if @camera != camera { @drop_snapshots() }
  if @camera != camera or not only_adds(@painted, portions) {
    fit(pen, camera)
    @camera = camera
    @painted = []
  }

  @skip_toward(pen, portions)
  spacing = snapshot_spacing(pen, trails)
  var count = total(@painted)
  for i, portion in portions {
    trail = trails[i]
    done = @painted.get(i)?.count else 0
    for index in done..portion.count {
      paint_crumbs(pen, trail.prints[index])
      @stamps.press(pen, trail.animal(), trail.prints[index])
      count += 1
      if may_go_back and count == (@snapshots.size + 1) * spacing {
        @take_snapshot(pen, portions[..i] + [Portion { ..portion, count: index + 1 }])
      }
    }
  }

  @painted = portions.list()
  if not may_go_back { @drop_snapshots() }
}

fn total(portions: [Portion]) -> Int { portions.sum(portion => Int(portion.count)) }

fn snapshot_spacing(pen: Pen, trails: [Frozen<Trail>]) -> Int {
  pixels = Int(pen.canvas.width) * Int(pen.canvas.height)
  most = max(snapshot_pixels / pixels, fewest_snapshots)
  max(trails.sum(trail => Int(trail.prints.size)).ceil_div(most), prints_a_snapshot)
}

// Puts the last snapshot that's on the way to `portions` on the canvas, if that saves any painting.
fn Tracks.skip_toward(edit self, pen: Pen, portions: [Portion]) {
  snapshot = @snapshots.last_where(it => only_adds(it.painted, portions)) else return
  if total(snapshot.painted) <= total(@painted) { return }
  pen.save()
  pen.reset_transform()
  pen.clear_rect(0, 0, pen.canvas.width, pen.canvas.height)
  pen.draw_image(snapshot.picture, 0, 0)
  pen.restore()
  @painted = snapshot.painted
}

fn Tracks.take_snapshot(edit self, pen: Pen, take painted: List<Portion>) {
  spare = spare_pen(Int(pen.canvas.width), Int(pen.canvas.height))
  spare.draw_image(pen.canvas, 0, 0)
  @snapshots.push(Snapshot { painted, picture: spare.canvas })
}

// A browser is slow to take back a canvas's memory, unless it's made empty.
fn Tracks.drop_snapshots(edit self) {
  for snapshot in @snapshots { snapshot.picture.width = 0 }
  @snapshots.clear()
}
