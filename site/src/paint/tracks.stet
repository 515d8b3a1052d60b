// Keeps a canvas of prints up to date, painting only the new ones when it can.
import browser
import ../rules/camera { Camera }
import ../rules/playback { Portion, only_adds }
import ../rules/trail { Trail }
import ./canvas { Pen, fit }
import ./powder { paint_crumbs }
import ./stamps { Stamps }

pub type Tracks { stamps: Stamps, camera: Camera? = none, painted: List<Portion> = [] }

pub fn Tracks.new() -> Tracks { Tracks { stamps: Stamps() } }

pub fn Tracks.show(
  edit self,
  pen: Pen,
  camera: Camera,
  trails: [Frozen<Trail>],
  portions: [Portion],
) {
  if @camera != camera or not only_adds(@painted, portions) {
    fit(pen, camera)
    @camera = camera
    @painted = []
  }

  for i, portion in portions {
    trail = trails[i]
    done = @painted.get(i)?.count else 0
    for print in trail.prints[done..portion.count] {
      paint_crumbs(pen, print)
      @stamps.press(pen, trail.animal(), print)
    }
  }

  @painted = portions.list()
}
